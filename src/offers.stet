// How the grower offers orders their bulbs, and how their collectors answer.
import calls { Seen }
import time
import server/backend { Staff, Tx, User }
import ../share/offer { Offer, last_day_to_answer }
import ./access
import ./calendar { today }
import ./line
import ./order { Order }
import ./order_mail { tell_of_offer, tell_of_withdrawal }
import ./orders { Choice, Ticket, check_still_waiting, decides_as_seen, is_up_to_date }
import ./state { State }

// Returns how many offers were made.
export mutation make(grower: Staff, edit db: State, edit tx: Tx, variety_id: Text) -> Int {
  spec day = today(old tx.now)
  claim succeeds == ((old db).varieties.row(variety_id)?.is_lifted_in(day.year) == true)
  claim if succeeds { has_offered_within_reach(old db, db, variety_id, day) }

  // An offer takes nothing off the count.
  claim identical(db.varieties, (old db).varieties)

  date = today(tx.now)
  variety = access.tended_variety(db, grower, variety_id)
  if not variety.is_lifted_in(date.year) {
    fail calls.invalid("{variety.profile.name} is in the ground. Dig it and enter the count first.")
  }

  offer_within_reach(edit db, edit tx, variety_id)
}

// Call this after any change to a bed that can leave fewer lifted bulbs to spare.
pub fn withdraw_unfillable(edit db: State, edit tx: Tx, variety_id: Str) {
  if line.may_have_offers(db, variety_id) { withdraw_beyond_reach(edit db, edit tx, variety_id) }
}

// Gives an offer to each order that the spare bulbs reach, unless it has one or sits out, and
// returns how many it made.
fn offer_within_reach(edit db: State, edit tx: Tx, variety_id: Str) -> Int {
  claim has_offered_within_reach(old db, db, variety_id, today(old tx.now))
  claim identical(db, State { ..old db, orders: db.orders })
  claim db.orders.has_same_origin((old db).orders)  // The rules about totals need this.
  claim every other: Int {
    is_at_most_offered((old db).orders.row(other), db.orders.row(other), today(old tx.now))
  }

  date = today(tx.now)
  (waiting, reach) = (line.waiting(db, variety_id), line.reach(db, variety_id, date))
  var made = 0
  for position, (number, order) in waiting {
    invariant identical(db, State { ..old db, orders: db.orders })
    invariant db.orders.has_same_origin((old db).orders)
    invariant tx.now == old tx.now and tx.role == old tx.role and tx.user_id == old tx.user_id
    invariant every i in 0..position {
      db.orders.row(waiting[i].0)?.offer == offer_after_making(waiting[i].1, i < reach, date)
    }

    invariant every i in position..waiting.size { db.orders.row(waiting[i].0) == waiting[i].1 }
    invariant every other: Int {
      is_at_most_offered((old db).orders.row(other), db.orders.row(other), date)
    }

    had = order.offer.as_of(date)
    if position < reach and had is :not_made {
      make_offer(edit db, edit tx, number, order, date)
      made += 1
    } else if position >= reach and had.stands() {
      // Setting the clock back can reopen an offer whose bulbs have gone to others.
      withdraw_offer(edit db, edit tx, number, order, date)
    } else {
      save_lapse(edit db, number, order, date)
    }
  }

  made
}

// Withdraws the offers that the spare bulbs no longer reach.
fn withdraw_beyond_reach(edit db: State, edit tx: Tx, variety_id: Str) {
  claim has_withdrawn_beyond_reach(old db, db, variety_id, today(old tx.now))
  claim identical(db, State { ..old db, orders: db.orders })
  claim db.orders.has_same_origin((old db).orders)  // The rules about totals need this.
  claim every other: Int {
    is_at_most_withdrawn((old db).orders.row(other), db.orders.row(other), today(old tx.now))
  }

  date = today(tx.now)
  (waiting, reach) = (line.waiting(db, variety_id), line.reach(db, variety_id, date))
  for position, (number, order) in waiting {
    invariant identical(db, State { ..old db, orders: db.orders })
    invariant db.orders.has_same_origin((old db).orders)
    invariant tx.now == old tx.now and tx.role == old tx.role and tx.user_id == old tx.user_id
    invariant every i in 0..position {
      db.orders.row(waiting[i].0)?.offer == offer_after_withdrawing(waiting[i].1, i < reach, date)
    }

    invariant every i in position..waiting.size { db.orders.row(waiting[i].0) == waiting[i].1 }
    invariant every other: Int {
      is_at_most_withdrawn((old db).orders.row(other), db.orders.row(other), date)
    }

    if position >= reach and order.offer.as_of(date).stands() {
      withdraw_offer(edit db, edit tx, number, order, date)
    } else {
      save_lapse(edit db, number, order, date)
    }
  }
}

fn make_offer(edit db: State, edit tx: Tx, number: Int, order: Order, date: time.Date) {
  offer = Offer.open(last_day_to_answer(date))
  _ = db.orders.update(number, saved => saved.set_offer(offer, date))
  tell_of_offer(edit tx, number, order)
}

fn withdraw_offer(edit db: State, edit tx: Tx, number: Int, order: Order, date: time.Date) {
  _ = db.orders.update(number, saved => saved.set_offer(:not_made, date))
  tell_of_withdrawal(edit tx, number, order)
}

// An offer lapses, or ends with its year, without anything being saved. This saves that before its
// bulbs can go to others, so that setting the clock back doesn't reopen it.
pub fn save_lapse(edit db: State, number: Int, order: Order, date: time.Date) {
  offer = order.offer.as_of(date)
  if offer != order.offer {
    _ = db.orders.update(number, saved => saved.set_offer(offer, date))
  }
}

spec fn has_offered_within_reach(
  before: State,
  after: State,
  variety_id: Str,
  date: time.Date,
) -> Bool {
  reach = line.reach(before, variety_id, date)
  every position, (number, order) in line.waiting(before, variety_id) {
    after.orders.row(number)?.offer == offer_after_making(order, position < reach, date)
  }
}

spec fn has_withdrawn_beyond_reach(
  before: State,
  after: State,
  variety_id: Str,
  date: time.Date,
) -> Bool {
  reach = line.reach(before, variety_id, date)
  every position, (number, order) in line.waiting(before, variety_id) {
    after.orders.row(number)?.offer == offer_after_withdrawing(order, position < reach, date)
  }
}

spec fn offer_after_withdrawing(order: Order, is_within_reach: Bool, date: time.Date) -> Offer {
  had = order.offer.as_of(date)
  if is_within_reach or had is :sat_out(_) { had } else { :not_made }
}

spec fn offer_after_making(order: Order, is_within_reach: Bool, date: time.Date) -> Offer {
  kept = offer_after_withdrawing(order, is_within_reach, date)
  if is_within_reach and kept is :not_made { :open(last_day_to_answer(date)) } else { kept }
}

// The order is the same, except that a lapse may have been saved in it, or its offer withdrawn.
spec fn is_at_most_withdrawn(before: Order?, after: Order?, date: time.Date) -> Bool {
  if after == before { return true }
  (some(was), some(now)) = (before, after) else return false
  differs_only_in_offer(was, now, date)
    and (now.offer == offer_after_withdrawing(was, true, date)
      or now.offer == offer_after_withdrawing(was, false, date))
}

// The same, except that it may have been given an offer instead.
spec fn is_at_most_offered(before: Order?, after: Order?, date: time.Date) -> Bool {
  if after == before { return true }
  (some(was), some(now)) = (before, after) else return false
  differs_only_in_offer(was, now, date)
    and (now.offer == offer_after_making(was, true, date)
      or now.offer == offer_after_making(was, false, date))
}

spec fn differs_only_in_offer(was: Order, now: Order, date: time.Date) -> Bool {
  was.status is :waiting
    and now == Order { ..was, offer: now.offer, lapsed_in: now.lapsed_in }
    and now.lapsed_in == was.lapses(date)
}

// If the offer has lapsed, this accepts it late, whichever button the screen showed.
export mutation accept(user: User, edit db: State, edit tx: Tx, seen: Seen<Ticket>) {
  // The rules would hold if every answer were refused, or saved as the other one.
  spec day = today(old tx.now)
  spec is_late = can_accept_late(old db, old tx.user_id, seen.value, day)
  claim succeeds
    == ((can_answer(old db, old tx.user_id, seen.value, day) or is_late)
      and access.has_address(old db, old tx.user_id))
  claim if succeeds {
    decides_as_seen(seen.value, old db, db)
      and db.orders.row(seen.value.number)?.offer is some(offer)
      and match (old db).orders.row(seen.value.number)?.offer {
        some(:open(last_day)) if not is_late => offer == :accepted(last_day)
        some(had) if not is_late => offer == had
        else => offer == :accepted_late(day.year)
      }
  }

  // Nobody comes back from a choice to sit out, and no bulbs move until the grower confirms.
  claim if (old db).orders.row(seen.value.number) is some(was)
      and was.offer == :sat_out(day.year)
      and was.chose_to_sit_out_in == day.year {
    fails
  }

  claim identical(db.varieties, (old db).varieties)
  claim if succeeds {
    db.orders.row(seen.value.number) is some(saved)
      and saved.status is :waiting
      and saved.quantity == seen.value.quantity
  }

  (number, date) = (seen.value.number, today(tx.now))
  var order = access.own_order(db, tx, number)
  check_still_waiting(order, seen)
  if order.has_lapsed(date) {
    check_still_spare(db, user, number, order, date)
    order.set_offer(:accepted_late(date.year), date)
  } else {
    check_on_offer(order, date)
    if order.offer is :open(last_day) { order.set_offer(:accepted(last_day), date) }
  }

  if not access.has_address(db, tx.user_id) { fail calls.invalid("Add your postal address first.") }
  db.orders.put(number, order)
}

// Since the lapse, the bulbs may have been planted, handed over or offered to others. One message
// serves for the last two, since a collector isn't told about anyone else's offer.
fn check_still_spare(db: State, user: User, number: Int, order: Order, date: time.Date) {
  variety = access.variety(db, user, order.variety_id)
  if not variety.is_lifted_in(date.year) {
    fail calls.invalid("{variety.profile.name} is back in the ground. Your order keeps its place.")
  }

  if not line.has_room_for(db, order.variety_id, number, date) {
    fail calls.invalid("There are no longer enough bulbs to spare. Your order keeps its place.")
  }
}

export mutation sit_out(user: User, edit db: State, edit tx: Tx, seen: Seen<Choice>) {
  claim if succeeds {
    can_answer(old db, old tx.user_id, seen.value.ticket, today(old tx.now))
      and decides_as_seen(seen.value.ticket, old db, db)
      and db.orders.row(seen.value.ticket.number)?.offer == :sat_out(today(old tx.now).year)
  }

  (ticket, date) = (seen.value.ticket, today(tx.now))
  var order = access.own_order(db, tx, ticket.number)
  check_still_waiting(order, Seen.of(ticket))
  check_on_offer(order, date)
  current = orders.describe(db, user, date, ticket.number, order).standing?.choice
    else panic("it's waiting, and has an offer")
  seen.check_unchanged(
    current,
    message: "Your offer or your year has changed. Check it, and try again.",
  )
  order.set_offer(:sat_out(date.year), date)
  order.chose_to_sit_out_in = date.year
  db.orders.put(ticket.number, order)
}

fn check_on_offer(order: Order, date: time.Date) {
  match order.offer.as_of(date) {
    :open(_) | :accepted(_) | :accepted_late(_) => {}
    :sat_out(_) => fail calls.invalid(orders.sitting_out)
    :not_made => fail calls.invalid("That order has no offer.")
  }
}

spec fn can_answer(db: State, user_id: Str, ticket: Ticket, date: time.Date) -> Bool {
  order = db.orders.row(ticket.number) else return false
  order.collector_id == user_id
    and order.status is :waiting
    and is_up_to_date(ticket, db)
    and order.offer.as_of(date) is :open(_) | :accepted(_) | :accepted_late(_)
}

spec fn can_accept_late(db: State, user_id: Str, ticket: Ticket, date: time.Date) -> Bool {
  order = db.orders.row(ticket.number) else return false
  order.collector_id == user_id
    and order.status is :waiting
    and is_up_to_date(ticket, db)
    and order.has_lapsed(date)
    and db.varieties.row(order.variety_id)?.is_lifted_in(date.year) == true
    and line.has_room_for(db, order.variety_id, ticket.number, date)
}
