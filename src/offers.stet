// How the grower offers orders their bulbs, and how their collectors answer.
import calls { Seen }
import time
import server/backend { Staff, Tx, User }
import ../share/offer { Offer, last_day_to_answer }
import ./access
import ./calendar { today }
import ./line
import ./order { Order }
import ./order_mail { tell_of_offer, tell_of_withdrawal }
import ./orders { Choice, Ticket, check_still_waiting, decides_as_seen, is_up_to_date }
import ./state { State }

// Returns how many offers were made.
export mutation make(grower: Staff, edit db: State, edit tx: Tx, variety_id: Text) -> Int {
  spec day = today(old tx.now)
  claim succeeds == ((old db).varieties.row(variety_id)?.is_lifted_in(day.year) == true)
  claim if succeeds {
    is_reviewed(old db, db, variety_id, :open(last_day_to_answer(day)), day)
  }

  // An offer takes nothing off the count.
  claim identical(db.varieties, (old db).varieties)

  date = today(tx.now)
  variety = access.tended_variety(db, grower, variety_id)
  if not variety.is_lifted_in(date.year) {
    fail calls.invalid("{variety.profile.name} is in the ground. Dig it and enter the count first.")
  }

  review(edit db, edit tx, variety_id, :open(last_day_to_answer(date)))
}

// Call this after any change to a bed that can leave fewer lifted bulbs to spare.
pub fn withdraw_unfillable(edit db: State, edit tx: Tx, variety_id: Str) {
  if line.may_have_offers(db, variety_id) { _ = review(edit db, edit tx, variety_id, :not_made) }
}

// Gives `fresh` to each order within reach that has no offer, and returns how many got one. It
// withdraws the offers that are out of reach. It also saves each lapse, so that setting the clock
// back doesn't reopen an offer whose bulbs have gone to others.
fn review(edit db: State, edit tx: Tx, variety_id: Str, fresh: Offer) -> Int {
  claim is_reviewed(old db, db, variety_id, fresh, today(old tx.now))
  claim identical(db, State { ..old db, orders: db.orders })
  claim every other: Int {
    is_at_most_reviewed((old db).orders.row(other), db.orders.row(other), fresh, today(old tx.now))
  }

  date = today(tx.now)
  (waiting, reach) = (line.waiting(db, variety_id), line.reach(db, variety_id, date))
  var made = 0
  for position, (number, order) in waiting {
    invariant identical(db, State { ..old db, orders: db.orders })
    invariant tx.now == old tx.now and tx.role == old tx.role and tx.user_id == old tx.user_id
    invariant every i in 0..position {
      db.orders.row(waiting[i].0)?.offer
        == reviewed(waiting[i].1.offer.as_of(date), i < reach, fresh)
    }

    invariant every i in position..waiting.size { db.orders.row(waiting[i].0) == waiting[i].1 }
    invariant every other: Int {
      is_at_most_reviewed((old db).orders.row(other), db.orders.row(other), fresh, date)
    }

    had = order.offer.as_of(date)
    offer = reviewed(had, position < reach, fresh)
    if offer != order.offer {
      _ = db.orders.update(number, saved => saved.set_offer(offer, date))
    }

    if offer.stands() and not had.stands() {
      tell_of_offer(edit tx, number, order)
      made += 1
    } else if had.stands() and not offer.stands() {
      tell_of_withdrawal(edit tx, number, order)
    }
  }

  made
}

table reviewed(offer: Offer, is_within_reach: Bool, fresh: Offer) -> Offer {
  :sat_out(_) | _     | _ => offer
  _           | false | _ => :not_made
  :not_made   | true  | _ => fresh
  _           | true  | _ => offer
}

// Each order in the line has the offer that it should.
spec fn is_reviewed(
  before: State,
  after: State,
  variety_id: Str,
  fresh: Offer,
  date: time.Date,
) -> Bool {
  waiting = line.waiting(before, variety_id)
  every position in 0..waiting.size {
    had = waiting[position].1.offer.as_of(date)
    has = after.orders.row(waiting[position].0)?.offer
    if had is :sat_out(_) {
      has == had
    } else if position >= line.reach(before, variety_id, date) {
      has == :not_made
    } else {
      has == (if had is :not_made { fresh } else { had })
    }
  }
}

spec fn is_at_most_reviewed(before: Order?, after: Order?, fresh: Offer, date: time.Date) -> Bool {
  if after == before { return true }
  (some(was), some(now)) = (before, after) else return false
  had = was.offer.as_of(date)
  was.status is :waiting
    and now == Order { ..was, offer: now.offer, lapsed_in: now.lapsed_in }
    and (now.offer == reviewed(had, true, fresh) or now.offer == reviewed(had, false, fresh))
    and now.lapsed_in == was.lapses(date)
}

// If the offer has lapsed, this accepts it late, whichever button the screen showed.
export mutation accept(user: User, edit db: State, edit tx: Tx, seen: Seen<Ticket>) {
  // The rules would hold if every answer were refused, or saved as the other one.
  spec day = today(old tx.now)
  spec is_late = can_accept_late(old db, old tx.user_id, seen.value, day)
  claim succeeds
    == ((can_answer(old db, old tx.user_id, seen.value, day) or is_late)
      and access.has_address(old db, old tx.user_id))
  claim if succeeds {
    decides_as_seen(seen.value, old db, db)
      and db.orders.row(seen.value.number)?.offer is some(offer)
      and match (old db).orders.row(seen.value.number)?.offer {
        some(:open(last_day)) if not is_late => offer == :accepted(last_day)
        some(had) if not is_late => offer == had
        else => offer == :accepted_late(day.year)
      }
  }

  // Nobody comes back from a choice to sit out, and no bulbs move until the grower confirms.
  claim if (old db).orders.row(seen.value.number) is some(was)
      and was.offer == :sat_out(day.year)
      and was.chose_to_sit_out_in == day.year {
    fails
  }

  claim identical(db.varieties, (old db).varieties)
  claim if succeeds {
    db.orders.row(seen.value.number) is some(saved)
      and saved.status is :waiting
      and saved.quantity == seen.value.quantity
  }

  (number, date) = (seen.value.number, today(tx.now))
  var order = access.own_order(db, tx, number)
  check_still_waiting(order, seen)
  if order.has_lapsed(date) {
    check_still_spare(db, user, number, order, date)
    order.set_offer(:accepted_late(date.year), date)
  } else {
    check_on_offer(order, date)
    if order.offer is :open(last_day) { order.offer = :accepted(last_day) }
  }

  if not access.has_address(db, tx.user_id) { fail calls.invalid("Add your postal address first.") }
  db.orders.put(number, order)
}

// Since the lapse, the bulbs may have been planted, handed over or offered to others. One message
// serves for the last two, since a collector isn't told about anyone else's offer.
fn check_still_spare(db: State, user: User, number: Int, order: Order, date: time.Date) {
  variety = access.variety(db, user, order.variety_id)
  if not variety.is_lifted_in(date.year) {
    fail calls.invalid("{variety.profile.name} is back in the ground. Your order keeps its place.")
  }

  if not line.has_room_for(db, order.variety_id, number, date) {
    fail calls.invalid("There are no longer enough bulbs to spare. Your order keeps its place.")
  }
}

export mutation sit_out(user: User, edit db: State, edit tx: Tx, seen: Seen<Choice>) {
  claim if succeeds {
    can_answer(old db, old tx.user_id, seen.value.ticket, today(old tx.now))
      and decides_as_seen(seen.value.ticket, old db, db)
      and db.orders.row(seen.value.ticket.number)?.offer == :sat_out(today(old tx.now).year)
  }

  (ticket, date) = (seen.value.ticket, today(tx.now))
  order = access.own_order(db, tx, ticket.number)
  check_still_waiting(order, Seen.of(ticket))
  check_on_offer(order, date)
  current = orders.describe(db, user, date, ticket.number, order).standing?.choice
    else panic("it's waiting, and has an offer")
  seen.check_unchanged(
    current,
    message: "Your offer or your year has changed. Check it, and try again.",
  )
  db.orders.put(ticket.number, Order {
    ..order,
    offer: :sat_out(date.year),
    chose_to_sit_out_in: date.year,
  })
}

fn check_on_offer(order: Order, date: time.Date) {
  match order.offer.as_of(date) {
    :open(_) | :accepted(_) | :accepted_late(_) => {}
    :sat_out(_) => fail calls.invalid(orders.sitting_out)
    :not_made => fail calls.invalid("That order has no offer.")
  }
}

spec fn can_answer(db: State, user_id: Str, ticket: Ticket, date: time.Date) -> Bool {
  order = db.orders.row(ticket.number) else return false
  order.collector_id == user_id
    and order.status is :waiting
    and is_up_to_date(ticket, db)
    and order.offer.as_of(date) is :open(_) | :accepted(_) | :accepted_late(_)
}

spec fn can_accept_late(db: State, user_id: Str, ticket: Ticket, date: time.Date) -> Bool {
  order = db.orders.row(ticket.number) else return false
  order.collector_id == user_id
    and order.status is :waiting
    and is_up_to_date(ticket, db)
    and order.has_lapsed(date)
    and db.varieties.row(order.variety_id)?.is_lifted_in(date.year) == true
    and line.has_room_for(db, order.variety_id, ticket.number, date)
}
