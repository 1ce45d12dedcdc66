// How a collector places, reduces and cancels their orders, and follows them.
import calls { Seen }
import time
import server/backend { Now, Tx, User }
import ../share/forecast { Quantity, max_quantity }
import ../share/offer { Offer }
import ../share/tulip { Profile }
import ./access
import ./calendar { today }
import ./line
import ./order { Order, Status }
import ./state { State }

// An order as someone saw it when they decided about it.
pub data Ticket { key number: Int, quantity: Quantity, is_confirmed: Bool = false }

pub fn Ticket.new(number: Int, order: Order) -> Ticket {
  Ticket { number, quantity: order.quantity, is_confirmed: order.status is :confirmed(_) }
}

pub spec fn is_up_to_date(ticket: Ticket, db: State) -> Bool {
  db.orders.row(ticket.number) is some(order)
    and order.quantity == ticket.quantity
    and if ticket.is_confirmed { order.status is :confirmed(_) } else { order.status is :waiting }
}

// A decision changes just the order that was shown, and only if that's still as it was shown.
pub spec fn decides_as_seen(ticket: Ticket, before: State, after: State) -> Bool {
  is_up_to_date(ticket, before) and after.orders.differs_only_at(before.orders, ticket.number)
}

// What a collector knew when they chose to sit out, which can't be undone. An offer that was
// accepted late has no last day.
pub data Choice { ticket: Ticket, last_day: time.Date?, year_if_sitting_out: Int? }

// Where a waiting order stands. The front of the line is place 1, and `choice` is none unless its
// bulbs are on offer. `has_lapsed` says that it sits out because the last day went by.
pub data Standing {
  place: Int,
  bulbs_ahead: Int,
  likely_year: Int?,
  offer: Offer,
  has_lapsed: Bool,
  choice: Choice?,
}

// `standing` is none once the order has left the line.
pub data OwnOrder {
  ticket: Ticket,
  variety_id: Text,
  profile: Profile,
  placed_on: time.Date,
  first_estimate: Int?,
  status: Status,
  standing: Standing?,
}

// The oldest comes first.
export query mine(user: User, db: State, now: Now) -> List<OwnOrder> {
  claim if succeeds {
    every own in result { has_right_standing(own, db, today(now)) }
  }

  claim if succeeds {
    every number: Int {
      if db.orders.row(number)?.collector_id == user.id {
        result.any(own => own.ticket.number == number)
      }
    }
  }

  date = today(now)
  access.own_orders(db, user).map(((number, order)) => describe(db, user, date, number, order))
}

// A collector who has been made a grower may still have an offer to answer, or a parcel coming.
export query is_expecting(user: User, db: State) -> Bool { access.is_expecting(db, user) }

pub fn describe(db: State, user: User, date: time.Date, number: Int, order: Order) -> OwnOrder {
  proved require db.orders.row(number) == order
  claim if succeeds { has_right_standing(result, db, date) }

  Order { variety_id, placed_on, first_estimate, status, .. } = order
  variety = access.variety(db, user, variety_id)
  waiting = if status is :waiting { line.waiting(db, variety_id) } else { [] }
  standing = waiting.find_where(row => row.0 == number).map(position => {
    (bed, wanted) = (variety.bed.as_of(date), line.wishes(db, variety_id, date))
    offer = order.offer.as_of(date)
    Standing {
      place: position + 1,
      bulbs_ahead: wanted[..position].sum(wish => Int(wish.quantity)),
      likely_year: forecast.likely_years(bed, wanted)[position],
      offer,
      has_lapsed: order.has_lapsed(date),
      choice: if offer.stands() {
        Choice {
          ticket: Ticket(number, order),
          last_day: offer.last_day(),
          year_if_sitting_out: forecast.year_if_sitting_out(bed, wanted, position, date.year),
        }
      } else {
        none
      },
    }
  })

  OwnOrder {
    ticket: Ticket(number, order),
    variety_id,
    profile: variety.profile,
    placed_on,
    first_estimate,
    status,
    standing,
  }
}

spec fn has_right_standing(own: OwnOrder, db: State, date: time.Date) -> Bool {
  waiting = line.waiting(db, own.variety_id)
  standing = own.standing else return waiting.all(row => row.0 != own.ticket.number)
  position = standing.place - 1
  0 <= position < waiting.size
    and waiting[position].0 == own.ticket.number
    and standing.bulbs_ahead == waiting[..position].sum(row => Int(row.1.quantity))
    and standing.likely_year == line.year_at(db, own.variety_id, date, position)
    and standing.offer == waiting[position].1.offer.as_of(date)
    and standing.has_lapsed == waiting[position].1.has_lapsed(date)
}

// Asking for more is placing another order, so the extra bulbs always go to the back of the line.
// `seen_waiting` keeps a screen that's out of date from making a first order into a second.
export mutation place(
  user: User,
  edit db: State,
  edit tx: Tx,
  variety_id: Text,
  seen_waiting: Seen<Int>,
  quantity: Quantity,
) -> OwnOrder {
  // The rules would hold if every order were refused, or were saved with another size or year.
  spec awaited = line.bulbs_awaited(old db, variety_id, old tx.user_id)
  claim succeeds
    == (not access.is_grower(user)
      and (old db).varieties.row(variety_id)?.is_open == true
      and seen_waiting.value == awaited
      and awaited + quantity <= 10)

  claim if succeeds {
    db.orders.row(result.ticket.number) is some(saved)
      and (old db).orders.row(result.ticket.number) is none
      and (saved.variety_id, saved.quantity) == (variety_id, quantity)
      and saved.first_estimate == line.year_at_back(old db, variety_id, today(tx.now), quantity)
  }

  variety = access.variety_to_order(db, user, variety_id)
  waiting = access.bulbs_awaited(db, tx, variety_id)
  seen_waiting.check_unchanged(
    waiting,
    message: "Your orders have changed. Check them, and try again.",
  )
  if waiting + quantity > max_quantity {
    problem =
      "You can wait for {max_quantity} bulbs of a variety, and are already waiting for {waiting}."
    fail calls.invalid(problem, field: "quantity")
  }

  date = today(tx.now)
  wanted = line.wishes(db, variety_id, date)
  first_estimate = forecast.year_if_ordered(variety.bed.as_of(date), wanted, quantity)
  order = Order { variety_id, collector_id: tx.user_id, quantity, placed_on: date, first_estimate }
  db.last_order_number += 1
  db.orders.insert(db.last_order_number, order)
  describe(db, user, date, db.last_order_number, order)
}

// The order keeps its place.
export mutation take_fewer(edit db: State, edit tx: Tx, seen: Seen<Ticket>, quantity: Quantity) {
  claim if succeeds { decides_as_seen(seen.value, old db, db) }

  number = seen.value.number
  order = access.own_order(db, tx, number)
  check_still_waiting(order, seen)
  if quantity > order.quantity {
    fail calls.invalid("An order can't grow. Ask for the extra bulbs at the back of the line.")
  }

  db.orders.put(number, Order { ..order, quantity })
}

export mutation cancel(edit db: State, edit tx: Tx, seen: Seen<Ticket>) {
  claim if succeeds { decides_as_seen(seen.value, old db, db) }

  number = seen.value.number
  order = access.own_order(db, tx, number)
  check_still_waiting(order, seen)
  db.orders.put(number, order.with_status(:canceled, today(tx.now)))
}

pub fn check_still_waiting(order: Order, seen: Seen<Ticket>) {
  if order.status is not :waiting { fail calls.invalid(what_became_of(order.status)) }
  seen.check_unchanged(Ticket(seen.value.number, order))
}

pub const sitting_out = "That order is sitting this summer out."

// Tells someone why an order is no longer as their screen showed it.
pub table what_became_of(status: Status) -> Str {
  :waiting      => "That order is waiting in the line."
  :confirmed(_) => "That order has been confirmed, and its bulbs are set aside."
  :posted(_)    => "That order has been posted."
  :canceled     => "That order has been canceled."
  :declined(_)  => "That order has been declined."
}
