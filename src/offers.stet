// How the grower offers orders their bulbs, and how their collectors answer.
import calls { Seen }
import time
import server/backend { Staff, Tx, User }
import ../share/offer { last_day_to_answer }
import ./access
import ./calendar { today }
import ./line
import ./order { Order }
import ./order_mail { tell_of_offer, tell_of_withdrawal }
import ./orders { Choice, Ticket, check_still_waiting, decides_as_seen, is_up_to_date }
import ./state { State }

// Returns how many offers were made.
export mutation make(grower: Staff, edit db: State, edit tx: Tx, variety_id: Text) -> Int {
  date = today(tx.now)
  variety = access.tended_variety(db, grower, variety_id)
  if not variety.is_lifted_in(date.year) {
    fail calls.invalid("{variety.profile.name} is in the ground. Dig it and enter the count first.")
  }

  waiting = line.waiting(db, variety_id)
  var made = 0
  for (number, saved) in waiting[..line.reach(db, variety_id, date)] {
    var order = saved.as_of(date)
    if order.offer is :not_made {
      order.offer = :open(last_day_to_answer(date))
      tell_of_offer(edit tx, number, order)
      made += 1
    }

    if order != saved { db.orders.put(number, order) }
  }

  made
}

// Call this after any change to a bed that can leave fewer lifted bulbs to spare.
pub fn withdraw_unfillable(edit db: State, edit tx: Tx, variety_id: Str) {
  date = today(tx.now)
  (waiting, reach) = (line.waiting(db, variety_id), line.reach(db, variety_id, date))
  for position, (number, saved) in waiting {
    var order = saved.as_of(date)
    if order.offer.stands() and position >= reach {
      order.offer = :not_made
      tell_of_withdrawal(edit tx, number, order)
    }

    if order != saved { db.orders.put(number, order) }
  }
}

export mutation accept(edit db: State, edit tx: Tx, seen: Seen<Ticket>) {
  // The rules would hold if every answer were refused, or saved as the other one.
  spec date = today(old tx.now)
  claim succeeds
    == (can_answer(old db, old tx.user_id, seen.value, date)
      and access.has_address(old db, old tx.user_id))
  claim if succeeds {
    decides_as_seen(seen.value, old db, db)
      and db.orders.row(seen.value.number)?.offer is some(:accepted(_))
  }

  (order, last_day) = own_offer(db, tx, seen)
  if not access.has_address(db, tx.user_id) { fail calls.invalid("Add your postal address first.") }
  db.orders.put(seen.value.number, Order { ..order, offer: :accepted(last_day) })
}

export mutation sit_out(user: User, edit db: State, edit tx: Tx, seen: Seen<Choice>) {
  claim if succeeds {
    can_answer(old db, old tx.user_id, seen.value.ticket, today(old tx.now))
      and decides_as_seen(seen.value.ticket, old db, db)
      and db.orders.row(seen.value.ticket.number)?.offer == :sat_out(today(old tx.now).year)
  }

  (ticket, date) = (seen.value.ticket, today(tx.now))
  (order, _) = own_offer(db, tx, Seen.of(ticket))
  current = orders.describe(db, user, date, ticket.number, order).standing?.choice
    else panic("it's waiting, and has an offer")
  seen.check_unchanged(
    current,
    message: "Your offer or your year has changed. Check it, and try again.",
  )
  db.orders.put(ticket.number, Order { ..order, offer: :sat_out(date.year) })
}

// The user's order, and the last day of its offer.
fn own_offer(db: State, tx: Tx, seen: Seen<Ticket>) -> (Order, time.Date) {
  order = access.own_order(db, tx, seen.value.number)
  check_still_waiting(order, seen)
  match order.as_of(today(tx.now)).offer {
    :open(last_day) | :accepted(last_day) => (order, last_day)
    :sat_out(_) => fail calls.invalid(orders.sitting_out)
    :not_made => fail calls.invalid("That order has no offer.")
  }
}

spec fn can_answer(db: State, user_id: Str, ticket: Ticket, date: time.Date) -> Bool {
  order = db.orders.row(ticket.number) else return false
  order.collector_id == user_id
    and order.status is :waiting
    and is_up_to_date(ticket, db)
    and order.as_of(date).offer is :open(_) | :accepted(_)
}
