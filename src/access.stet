// Who may see and do what. Queries and mutations get their rows from these functions, and don't
// test the user themselves.
import calls
import time
import server/backend { Staff, Tx, User }
import server/private_rows
import ../share/forecast { Quantity }
import ../share/offer { Offer }
import ./line
import ./order { Order }
import ./roles
import ./state { Address, State }
import ./variety { Variety }

pub fn is_grower(user: User) -> Bool {
  claim result == (user.role >= roles.Role.grower.rank())

  roles.with_rank(user.role) is :grower
}

// ## Varieties

// Everyone who has signed in may see every variety. They come in the order of their names.
pub fn varieties(db: State, _user: User) -> List<(Text, Variety)> {
  db.varieties.all_by(it => it.name).to_list()
}

pub fn variety(db: State, _user: User, id: Str) -> Variety {
  db.varieties.get(id) else fail calls.not_found("That variety isn't listed.")
}

// A variety to change. Only a grower's call has a `Staff`.
pub fn tended_variety(db: State, grower: Staff, id: Str) -> Variety {
  variety(db, User.of_staff(grower), id)
}

pub fn variety_to_order(db: State, user: User, id: Str) -> Variety {
  if is_grower(user) {
    fail calls.forbidden("A grower doesn't wait in her own line.")
  }

  wanted = variety(db, user, id)
  if not wanted.is_open {
    fail calls.invalid("{wanted.profile.name} is closed to new orders.")
  }

  wanted
}

// ## Orders

pub fn own_orders(db: State, user: User) -> List<(Int, Order)> {
  db.orders.all_with_key(it => it.collector, user.id).to_list()
}

pub fn is_expecting(db: State, user: User) -> Bool {
  db.orders.count_by(it => it.awaited, user.id) > 0 or has_parcel(db, user.id)
}

// Someone else's order is refused just as one that doesn't exist is.
pub fn own_order(db: State, tx: Tx, number: Int) -> Order {
  if db.orders.get(number) is some(order) and order.collector_id == tx.user_id { return order }
  fail calls.not_found("You have no such order.")
}

pub fn any_order(db: State, _grower: Staff, number: Int) -> Order {
  db.orders.get(number) else fail calls.not_found("There's no such order.")
}

pub fn served_orders(db: State, _grower: Staff) -> List<(Int, Order)> {
  claim every number: Int {
    if db.orders.row(number) is some(order) and order.status is :confirmed(_) | :posted(_) {
      result.has((number, order))
    }
  }

  db.orders.all().to_list().filter(((_, order)) => order.is_served())
}

// How many bulbs of a variety the user is waiting for.
pub fn bulbs_awaited(db: State, tx: Tx, variety_id: Str) -> Int {
  line.bulbs_awaited(db, variety_id, tx.user_id)
}

// What a user may know of any order.
pub data VisibleOrder {
  number: Int,
  quantity: Quantity,
  placed_on: time.Date,
  collector: Text?,
  is_own: Bool,
  offer: Offer,
  lapsed_in: List<Int>,
}

fn visible(db: State, user: User, date: time.Date, number: Int, order: Order) -> VisibleOrder {
  claim if user.role < roles.Role.grower.rank() {
    result.collector is none
      and result.offer is :not_made | :sat_out(_)
      and result.lapsed_in.is_empty()
  } else {
    result.offer == order.offer.as_of(date) and result.lapsed_in == order.lapses(date)
  }

  offer = order.offer.as_of(date)
  VisibleOrder {
    number,
    quantity: order.quantity,
    placed_on: order.placed_on,
    collector: if is_grower(user) { db.names.get(order.collector_id) } else { none },
    is_own: order.collector_id == user.id,
    offer: if is_grower(user) or offer is :sat_out(_) { offer } else { :not_made },
    lapsed_in: if is_grower(user) { order.lapses(date) } else { [] },
  }
}

pub fn visible_line(db: State, user: User, variety_id: Str, date: time.Date) -> List<VisibleOrder> {
  line.waiting(db, variety_id).map(((number, order)) => visible(db, user, date, number, order))
}

// ## Addresses

pub fn has_address(db: State, user_id: Str) -> Bool { db.addresses.has(user_id) }

// Returns none if there's no address, or the user may not see it.
pub fn address(db: State, user: User, owner_id: Str) -> Address? {
  claim if result is not none and owner_id != user.id {
    user.role >= roles.Role.grower.rank() and any number: Int {
      db.orders.row(number) is some(order)
        and order.collector_id == owner_id
        and order.status is :confirmed(_)
    }
  }

  // The claim above would still hold if someone else's address were returned in its place.
  claim before private_rows.read_as(reader_id) { reader_id == owner_id }

  if owner_id != user.id and not (is_grower(user) and has_parcel(db, owner_id)) { return none }
  stored = try db.addresses.get(owner_id)
  try stored.read(private_rows.read_as(owner_id))
}

fn has_parcel(db: State, collector_id: Str) -> Bool {
  theirs = db.orders.all_with_key(it => it.collector, collector_id).values()
  theirs.any(order => order.status is :confirmed(_))
}
