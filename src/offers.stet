// How the grower offers orders their bulbs, and how their collectors answer.
import calls { Seen }
import time
import server/backend { Staff, Tx, User }
import ../share/offer { Offer, last_day_to_answer }
import ./access
import ./calendar { today }
import ./line
import ./order { Order }
import ./order_mail { tell_of_offer, tell_of_withdrawal }
import ./orders { Choice, Ticket, check_still_waiting, decides_as_seen, is_up_to_date }
import ./state { State }

// Returns how many offers were made.
export mutation make(grower: Staff, edit db: State, edit tx: Tx, variety_id: Text) -> Int {
  spec day = today(old tx.now)
  claim succeeds == ((old db).varieties.row(variety_id)?.is_lifted_in(day.year) == true)
  claim if succeeds {
    every position, (number, _) in line.waiting(old db, variety_id) {
      kept = offer_kept(old db, variety_id, position, day)
      is_due_one = position < line.reach(old db, variety_id, day) and kept is :not_made
      db.orders.row(number)?.offer
        == (if is_due_one { Offer.open(last_day_to_answer(day)) } else { kept })
    }
  }

  claim every other: Int {
    (was, now) = ((old db).orders.row(other), db.orders.row(other))
    is_at_most_withdrawn(was, now, day) or is_newly_offered(was, now, day)
  }

  claim identical(db, State { ..old db, orders: db.orders })

  // An offer takes nothing off the count.
  claim identical(db.varieties, (old db).varieties)

  date = today(tx.now)
  variety = access.tended_variety(db, grower, variety_id)
  if not variety.is_lifted_in(date.year) {
    fail calls.invalid("{variety.profile.name} is in the ground. Dig it and enter the count first.")
  }

  (waiting, reach) = (line.waiting(db, variety_id), line.reach(db, variety_id, date))
  save_lapses(edit db, waiting, date)

  // Setting the clock back can reopen an offer that's out of reach.
  withdraw_from(edit db, edit tx, waiting[reach..], date)
  offer_to(edit db, edit tx, waiting[..reach], date)
}

// Call this after any change to a bed that can leave fewer lifted bulbs to spare.
pub fn withdraw_unfillable(edit db: State, edit tx: Tx, variety_id: Str) {
  spec day = today(old tx.now)
  claim if line.may_have_offers(old db, variety_id) {
    every position, (number, _) in line.waiting(old db, variety_id) {
      db.orders.row(number)?.offer == offer_kept(old db, variety_id, position, day)
    }
  }

  claim identical(db, State { ..old db, orders: db.orders })
  claim every other: Int {
    is_at_most_withdrawn((old db).orders.row(other), db.orders.row(other), day)
  }

  if not line.may_have_offers(db, variety_id) { return }
  date = today(tx.now)
  (waiting, reach) = (line.waiting(db, variety_id), line.reach(db, variety_id, date))
  save_lapses(edit db, waiting, date)
  withdraw_from(edit db, edit tx, waiting[reach..], date)
}

// An offer lapses, or ends with its year, without anything being saved. This saves that before its
// bulbs go to others, so that setting the clock back doesn't reopen it.
pub fn save_lapses(edit db: State, rows: [(Int, Order)], date: time.Date) {
  proved require every (number, order) in rows { db.orders.row(number) == order }
  claim has_saved_lapses(old db, db, rows, date)

  for done, (number, order) in rows {
    invariant has_saved_lapses(old db, db, rows[..done], date)

    offer = order.offer.as_of(date)
    if offer != order.offer {
      _ = db.orders.update(number, saved => saved.set_offer(offer, date))
    }
  }
}

// Makes an offer to each of these orders that has none and isn't sitting out, and counts them.
fn offer_to(edit db: State, edit tx: Tx, rows: [(Int, Order)], date: time.Date) -> Int {
  claim identical(db, State { ..old db, orders: db.orders })
  claim every number: Int {
    (was, now) = ((old db).orders.row(number), db.orders.row(number))
    if rows.any(row => row.0 == number and row.1.offer.as_of(date) is :not_made) {
      is_given(was, now, :open(last_day_to_answer(date)), date)
    } else {
      now == was
    }
  }

  due = rows.filter(((_, order)) => order.offer.as_of(date) is :not_made)
  set_offers(edit db, due, :open(last_day_to_answer(date)), date)
  for (number, order) in due {
    invariant tx.now == old tx.now and tx.role == old tx.role and tx.user_id == old tx.user_id

    tell_of_offer(edit tx, number, order)
  }

  due.size
}

// Withdraws each offer that stands among these orders.
fn withdraw_from(edit db: State, edit tx: Tx, rows: [(Int, Order)], date: time.Date) {
  claim identical(db, State { ..old db, orders: db.orders })
  claim every number: Int {
    (was, now) = ((old db).orders.row(number), db.orders.row(number))
    if rows.any(row => row.0 == number and row.1.offer.as_of(date).stands()) {
      is_given(was, now, :not_made, date)
    } else {
      now == was
    }
  }

  offered = rows.filter(((_, order)) => order.offer.as_of(date).stands())
  set_offers(edit db, offered, :not_made, date)
  for (number, order) in offered {
    invariant tx.now == old tx.now and tx.role == old tx.role and tx.user_id == old tx.user_id

    tell_of_withdrawal(edit tx, number, order)
  }
}

fn set_offers(edit db: State, rows: [(Int, Order)], offer: Offer, date: time.Date) {
  proved require offer.as_of(date) == offer
  claim has_set_offers(old db, db, rows, offer, date)

  for done, (number, _) in rows {
    invariant has_set_offers(old db, db, rows[..done], offer, date)

    _ = db.orders.update(number, saved => saved.set_offer(offer, date))
  }
}

// The offer that's left to the order at this position, once those out of reach have been withdrawn.
spec fn offer_kept(db: State, variety_id: Str, position: Int, date: time.Date) -> Offer {
  had = line.waiting(db, variety_id).get(position)?.1.offer.as_of(date) else return :not_made
  if had is :sat_out(_) or position < line.reach(db, variety_id, date) { had } else { :not_made }
}

spec fn has_saved_lapses(
  before: State,
  after: State,
  rows: [(Int, Order)],
  date: time.Date,
) -> Bool {
  identical(after, State { ..before, orders: after.orders }) and every number: Int {
    (was, now) = (before.orders.row(number), after.orders.row(number))
    if was is some(order) and rows.any(row => row.0 == number) {
      is_given(was, now, order.offer.as_of(date), date)
    } else {
      now == was
    }
  }
}

spec fn has_set_offers(
  before: State,
  after: State,
  rows: [(Int, Order)],
  offer: Offer,
  date: time.Date,
) -> Bool {
  identical(after, State { ..before, orders: after.orders }) and every number: Int {
    (was, now) = (before.orders.row(number), after.orders.row(number))
    if rows.any(row => row.0 == number) { is_given(was, now, offer, date) } else { now == was }
  }
}

// The order now has this offer and the record of any lapse, and is otherwise the same.
spec fn is_given(before: Order?, after: Order?, offer: Offer, date: time.Date) -> Bool {
  (some(was), some(now)) = (before, after) else return after == before
  now == Order { ..was, offer, lapsed_in: now.lapsed_in } and now.lapsed_in == was.lapses(date)
}

// The order is the same, except that a lapse may have been saved in it, or its offer withdrawn.
spec fn is_at_most_withdrawn(before: Order?, after: Order?, date: time.Date) -> Bool {
  if after == before { return true }
  was = before else return false
  had = was.offer.as_of(date)
  was.status is :waiting
    and (is_given(was, after, had, date)
      or (had.stands() and is_given(was, after, :not_made, date)))
}

spec fn is_newly_offered(before: Order?, after: Order?, date: time.Date) -> Bool {
  was = before else return false
  was.status is :waiting
    and was.offer.as_of(date) is :not_made
    and is_given(was, after, :open(last_day_to_answer(date)), date)
}

// If the offer has lapsed, this accepts it late, whichever button the screen showed.
export mutation accept(user: User, edit db: State, edit tx: Tx, seen: Seen<Ticket>) {
  // The rules would hold if every answer were refused, or saved as the other one.
  spec day = today(old tx.now)
  spec is_late = can_accept_late(old db, old tx.user_id, seen.value, day)
  claim succeeds
    == ((can_answer(old db, old tx.user_id, seen.value, day) or is_late)
      and access.has_address(old db, old tx.user_id))
  claim if succeeds {
    decides_as_seen(seen.value, old db, db)
      and db.orders.row(seen.value.number)?.offer is some(offer)
      and match (old db).orders.row(seen.value.number)?.offer {
        some(:open(last_day)) if not is_late => offer == :accepted(last_day)
        some(had) if not is_late => offer == had
        else => offer == :accepted_late(day.year)
      }
  }

  // Nobody comes back from a choice to sit out, and no bulbs move until the grower confirms.
  claim if (old db).orders.row(seen.value.number) is some(was)
      and was.offer == :sat_out(day.year)
      and was.chose_to_sit_out_in == day.year {
    fails
  }

  claim identical(db.varieties, (old db).varieties)
  claim if succeeds {
    db.orders.row(seen.value.number) is some(saved)
      and saved.status is :waiting
      and saved.quantity == seen.value.quantity
  }

  (number, date) = (seen.value.number, today(tx.now))
  var order = access.own_order(db, tx, number)
  check_still_waiting(order, seen)
  if order.has_lapsed(date) {
    check_still_spare(db, user, number, order, date)
    order.set_offer(:accepted_late(date.year), date)
  } else {
    check_on_offer(order, date)
    if order.offer is :open(last_day) { order.set_offer(:accepted(last_day), date) }
  }

  if not access.has_address(db, tx.user_id) { fail calls.invalid("Add your postal address first.") }
  db.orders.put(number, order)
}

// Since the lapse, the bulbs may have been planted, handed over or offered to others. One message
// serves for the last two, since a collector isn't told about anyone else's offer.
fn check_still_spare(db: State, user: User, number: Int, order: Order, date: time.Date) {
  variety = access.variety(db, user, order.variety_id)
  if not variety.is_lifted_in(date.year) {
    fail calls.invalid("{variety.profile.name} is back in the ground. Your order keeps its place.")
  }

  if not line.has_room_for(db, order.variety_id, number, date) {
    fail calls.invalid("There are no longer enough bulbs to spare. Your order keeps its place.")
  }
}

export mutation sit_out(user: User, edit db: State, edit tx: Tx, seen: Seen<Choice>) {
  claim if succeeds {
    can_answer(old db, old tx.user_id, seen.value.ticket, today(old tx.now))
      and decides_as_seen(seen.value.ticket, old db, db)
      and db.orders.row(seen.value.ticket.number)?.offer == :sat_out(today(old tx.now).year)
  }

  (ticket, date) = (seen.value.ticket, today(tx.now))
  var order = access.own_order(db, tx, ticket.number)
  check_still_waiting(order, Seen.of(ticket))
  check_on_offer(order, date)
  current = orders.describe(db, user, date, ticket.number, order).standing?.choice
    else panic("it's waiting, and has an offer")
  seen.check_unchanged(
    current,
    message: "Your offer or your year has changed. Check it, and try again.",
  )
  order.set_offer(:sat_out(date.year), date)
  order.chose_to_sit_out_in = date.year
  db.orders.put(ticket.number, order)
}

fn check_on_offer(order: Order, date: time.Date) {
  match order.offer.as_of(date) {
    :open(_) | :accepted(_) | :accepted_late(_) => {}
    :sat_out(_) => fail calls.invalid(orders.sitting_out)
    :not_made => fail calls.invalid("That order has no offer.")
  }
}

spec fn can_answer(db: State, user_id: Str, ticket: Ticket, date: time.Date) -> Bool {
  order = db.orders.row(ticket.number) else return false
  order.collector_id == user_id
    and order.status is :waiting
    and is_up_to_date(ticket, db)
    and order.offer.as_of(date) is :open(_) | :accepted(_) | :accepted_late(_)
}

spec fn can_accept_late(db: State, user_id: Str, ticket: Ticket, date: time.Date) -> Bool {
  order = db.orders.row(ticket.number) else return false
  order.collector_id == user_id
    and order.status is :waiting
    and is_up_to_date(ticket, db)
    and order.has_lapsed(date)
    and db.varieties.row(order.variety_id)?.is_lifted_in(date.year) == true
    and line.has_room_for(db, order.variety_id, ticket.number, date)
}
