// The grower's decisions about orders. Confirming one takes its bulbs off the count, and she can
// still change her mind until they've been posted.
import calls { Seen }
import time
import server/backend { Staff, Tx }
import ../share/forecast { max_quantity }
import ./access
import ./calendar { today }
import ./holds
import ./line
import ./offers
import ./order { Order, Reason }
import ./order_mail { tell_of_decision }
import ./orders { Ticket, decides_as_seen, is_up_to_date, what_became_of }
import ./state { State }

export mutation confirm(grower: Staff, edit db: State, edit tx: Tx, seen: Seen<Ticket>) {
  // The rules would hold if every order were refused, or another were confirmed in its place.
  claim succeeds == can_be_served(old db, seen.value, today(old tx.now))
  claim if succeeds {
    db.orders.row(seen.value.number)?.status == :confirmed(today(old tx.now).year)
      and every other: Int {
        other == seen.value.number
          or is_at_most_lapsed((old db).orders.row(other), db.orders.row(other), today(old tx.now))
      }
  }

  (number, date) = (seen.value.number, today(tx.now))
  order = as_seen(db, grower, seen)
  if order.status is not :waiting { fail calls.invalid(what_became_of(order.status)) }
  match order.offer.as_of(date) {
    :open(_) => fail calls.invalid("Its collector hasn't answered your offer yet.")
    :sat_out(_) => fail calls.invalid(orders.sitting_out)
    :not_made | :accepted(_) | :accepted_late(_) => {}
  }

  if line.is_behind_another(db, order.variety_id, number, date) {
    fail calls.invalid("An earlier order is still waiting, and has to be served first.")
  }

  var variety = access.tended_variety(db, grower, order.variety_id)
  variety.take_out(order.quantity, date.year)
  pass_over(edit db, order.variety_id, number, date)
  db.varieties.put(order.variety_id, variety)
  db.orders.put(number, order.with_status(:confirmed(date.year), date))
  tell_of_decision(edit tx, number, order)
}

// The orders ahead are all sitting out, and have to stay so even if the clock is set back.
fn pass_over(edit db: State, variety_id: Str, ahead_of: Int, date: time.Date) {
  proved require not line.is_behind_another(db, variety_id, ahead_of, date)

  for number in db.orders.all_with_key(it => it.line, variety_id).keys() {
    invariant identical(db, State { ..old db, orders: db.orders })
    invariant db.orders.row(ahead_of) == (old db).orders.row(ahead_of)
    invariant every other: Int {
      is_at_most_lapsed((old db).orders.row(other), db.orders.row(other), date)
    }

    if number >= ahead_of { break }
    order = db.orders.get(number) else panic("it's in the line")
    offers.save_lapse(edit db, number, order, date)
  }
}

// The order is the same, except that a lapse may now be saved in it.
spec fn is_at_most_lapsed(before: Order?, after: Order?, date: time.Date) -> Bool {
  if after == before { return true }
  (some(was), some(now)) = (before, after) else return false
  was.status is :waiting
    and was.offer is :open(day)
    and day < date
    and now == Order { ..was, offer: was.offer.as_of(date), lapsed_in: now.lapsed_in }
    and now.lapsed_in == was.lapses(date)
}

spec fn can_be_served(db: State, ticket: Ticket, date: time.Date) -> Bool {
  order = db.orders.row(ticket.number) else return false
  variety = db.varieties.row(order.variety_id) else return false
  order.status is :waiting
    and is_up_to_date(ticket, db)
    and order.offer.as_of(date) is :not_made | :accepted(_) | :accepted_late(_)
    and not line.is_behind_another(db, order.variety_id, ticket.number, date)
    and variety.is_lifted_in(date.year)
    and variety.bed.bulbs - order.quantity >= variety.bed.keep
}

// Puts a confirmed order back in its place in the line, as when the count turns out to be wrong.
export mutation take_back(grower: Staff, edit db: State, edit tx: Tx, seen: Seen<Ticket>) {
  // The rules would hold if she could only decline it, which costs its collector their place.
  claim succeeds == can_be_taken_back(old db, seen.value, today(old tx.now).year)
  claim if succeeds {
    decides_as_seen(seen.value, old db, db) and db.orders.row(seen.value.number)?.status == :waiting
  }

  (number, year) = (seen.value.number, today(tx.now).year)
  order = as_seen(db, grower, seen)
  variety = access.tended_variety(db, grower, order.variety_id)
  if not holds.lets_back_in(db, order.variety_id, variety, number, year) {
    fail calls.invalid("A later order has been served, so this one can't go back in the line.")
  }

  return_bulbs(edit db, grower, year, order)
  if line.bulbs_awaited(db, order.variety_id, order.collector_id) + order.quantity > max_quantity {
    fail calls.invalid(
      "Its collector would be waiting for more than {max_quantity} bulbs. Decline their later order first."
    )
  }

  db.orders.put(number, order.with_status(:waiting, today(tx.now)))
  tell_of_decision(edit tx, number, order)
}

spec fn can_be_taken_back(db: State, ticket: Ticket, year: Int) -> Bool {
  order = db.orders.row(ticket.number) else return false
  variety = db.varieties.row(order.variety_id) else return false
  is_held = variety.bed.bulbs < variety.bed.keep
  order.status == :confirmed(year)
    and is_up_to_date(ticket, db)
    and variety.is_lifted_in(year)
    and line.bulbs_awaited(db, order.variety_id, order.collector_id) + order.quantity <= 10
    and every later: Int {
      if later > ticket.number
          and db.orders.row(later) is some(other)
          and other.variety_id == order.variety_id {
        match other.status {
          :confirmed(dug_in) => dug_in < year
          :posted(dug_in) => dug_in < year or is_held
          else => true
        }
      }
    }
}

// This is the only way past an order that isn't sitting out, and its collector is told why.
// `expects_bulbs_back` keeps a screen that was drawn before New Year from writing bulbs off without
// a warning.
export mutation decline(
  grower: Staff,
  edit db: State,
  edit tx: Tx,
  seen: Seen<Ticket>,
  reason: Reason,
  expects_bulbs_back: Bool = false,
) {
  // The rules would hold if an order that can't be posted stayed on the packing list for ever.
  claim succeeds == can_be_declined(old db, seen.value, today(old tx.now).year, expects_bulbs_back)
  claim if succeeds {
    decides_as_seen(seen.value, old db, db)
      and db.orders.row(seen.value.number)?.status == :declined(reason)
  }

  // Only bulbs from this year's count go back.
  claim if (old db).orders.row(seen.value.number)?.status != :confirmed(today(old tx.now).year) {
    every id: Text {
      db.varieties.row(id)?.bed == (old db).varieties.row(id)?.bed
        and db.varieties.row(id)?.harvests == (old db).varieties.row(id)?.harvests
    }
  }

  (order, year) = (as_seen(db, grower, seen), today(tx.now).year)
  if order.is_overdue(year) {
    if expects_bulbs_back {
      fail calls.invalid("That order's year has ended, so its bulbs can no longer go back.")
    }

    // Its bulbs stay off their harvest, and only she knows whether they were planted.
    var variety = access.tended_variety(db, grower, order.variety_id)
    variety.total_sent -= order.quantity
    db.varieties.put(order.variety_id, variety)
  } else if order.status is not :waiting {
    return_bulbs(edit db, grower, year, order)
  }

  db.orders.put(seen.value.number, order.with_status(:declined(reason), today(tx.now)))
  tell_of_decision(edit tx, seen.value.number, order)
}

spec fn can_be_declined(db: State, ticket: Ticket, year: Int, expects_bulbs_back: Bool) -> Bool {
  order = db.orders.row(ticket.number) else return false
  if not is_up_to_date(ticket, db) { return false }
  :confirmed(dug_in) = order.status else return true
  variety = db.varieties.row(order.variety_id) else return false
  if dug_in < year { not expects_bulbs_back } else { dug_in == year and variety.is_lifted_in(year) }
}

fn return_bulbs(edit db: State, grower: Staff, year: Int, order: Order) {
  :confirmed(confirmed_in) = order.status else fail calls.invalid(what_became_of(order.status))
  var variety = access.tended_variety(db, grower, order.variety_id)
  if confirmed_in != year or not variety.is_lifted_in(year) {
    fail calls.invalid(
      "{variety.profile.name} has been planted again, so these bulbs can't go back."
    )
  }

  variety.put_back(order.quantity)
  db.varieties.put(order.variety_id, variety)
}

fn as_seen(db: State, grower: Staff, seen: Seen<Ticket>) -> Order {
  order = access.any_order(db, grower, seen.value.number)
  current = Ticket(seen.value.number, order)
  if order.is_closed() or current.is_confirmed != seen.value.is_confirmed {
    fail calls.invalid(what_became_of(order.status))
  }

  seen.check_unchanged(current, message: "Its collector has just changed that order.")
  order
}
