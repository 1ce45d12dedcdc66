// The confirmed orders, with a parcel for each collector, and the record of what has been posted.
import calls { Seen }
import fields
import server/backend { Now, Staff, Tx, User }
import ./access
import ./account
import ./calendar { today }
import ./holds { Hold }
import ./order { Order }
import ./orders { Ticket, what_became_of }
import ./state { State }

// One order in a parcel. It may be posted unless it has a `hold`.
pub data Packet {
  ticket: Ticket,
  variety: Text,
  is_overdue: Bool,
  hold: Hold?,
  can_decline: Bool,
  can_take_back: Bool,
}

pub data Parcel { key collector_id: Text, collector: Text, address: Text?, packets: List<Packet> }

export query list(grower: Staff, db: State, now: Now) -> List<Parcel> {
  // An order that's left out would never be packed.
  claim if succeeds {
    every number: Int {
      if db.orders.row(number) is some(order) and order.status is :confirmed(_) {
        result.any(parcel => {
          parcel.collector_id == order.collector_id
            and parcel.packets.any(it => it.ticket == Ticket(number, order))
        })
      }
    }
  }

  year = today(now).year
  var packets = Map<Text, List<Packet>>()
  served = access.served_orders(db, grower)
  for done, (number, order) in served {
    invariant every (earlier, it) in served[..done] {
      if it.status is :confirmed(_) {
        packets.get(it.collector_id) is some(theirs)
          and theirs.any(packed => packed.ticket == Ticket(earlier, it))
      }
    }

    :confirmed(dug_in) = order.status else continue
    packets.get_or_insert(order.collector_id, [])
      .push(packet(db, grower, year, number, order, dug_in))
  }

  packets.map((collector_id, theirs) => Parcel {
    collector_id,
    collector: account.name_of(db, collector_id),
    address: access.address(db, User.of_staff(grower), collector_id),
    packets: theirs,
  })
}

fn packet(db: State, grower: Staff, year: Int, number: Int, order: Order, dug_in: Int) -> Packet {
  claim if succeeds { result.ticket == Ticket(number, order) }

  variety = access.tended_variety(db, grower, order.variety_id)
  can_return = dug_in == year and variety.is_lifted_in(year)
  Packet {
    ticket: Ticket(number, order),
    variety: variety.profile.name,
    is_overdue: order.is_overdue(year),
    hold: holds.reason(variety, dug_in, year),
    can_decline: can_return or order.is_overdue(year),
    can_take_back: can_return and holds.lets_back_in(db, order.variety_id, variety, number, year),
  }
}

pub data Posted { number: Int, collector: Text, variety: Text, quantity: Int, year: Int }

pub Posted is fields.Fields

export query posted(grower: Staff, db: State) -> List<Posted> {
  claim if succeeds {
    every number: Int {
      if db.orders.row(number)?.status is some(:posted(_)) { result.any(it => it.number == number) }
    }
  }

  access.served_orders(db, grower).filter_map(((number, order)) => {
    :posted(year) = order.status else return none
    collector = account.name_of(db, order.collector_id)
    variety = access.tended_variety(db, grower, order.variety_id)
    some(Posted {
      number,
      collector,
      variety: variety.profile.name,
      quantity: order.quantity,
      year,
    })
  })
}

// Only the orders that she saw are marked, and not one that has been confirmed since.
export mutation mark_posted(grower: Staff, edit db: State, edit tx: Tx, seen: Seen<List<Ticket>>) {
  this_year = today(tx.now).year
  for ticket in seen.value {
    invariant every number: Int {
      is_at_most_posted((old db).orders.row(number), db.orders.row(number))
    }

    order = access.any_order(db, grower, ticket.number)
    :confirmed(year) = order.status else fail calls.invalid(what_became_of(order.status))
    if order.quantity != ticket.quantity { fail calls.invalid("That parcel has changed.") }

    variety = access.tended_variety(db, grower, order.variety_id)
    if holds.reason(variety, year, this_year) is some(hold) {
      fail calls.invalid(refusal(hold, variety.profile.name))
    }

    db.orders.put(ticket.number, Order { ..order, status: :posted(year) })
  }
}

fn refusal(hold: Hold, variety: Str) -> Text {
  match hold {
    :short_harvest => "That order's harvest was short, and left {variety} below the number to keep."
    :short_bed => "{variety} is now below the number to keep."
  }
}

spec fn is_at_most_posted(before: Order?, after: Order?) -> Bool {
  after == before
    or (before is some(order)
      and order.status is :confirmed(year)
      and after == Order { ..order, status: :posted(year) })
}
