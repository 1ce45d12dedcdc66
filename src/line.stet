// A variety's line of waiting orders.
import time
import ../share/forecast { Quantity, Wish }
import ./order { Order }
import ./state { State }

// The waiting orders and their numbers, from the front of the line to the back.
pub fn waiting(db: State, variety_id: Str) -> List<(Int, Order)> {
  claim every i in 0..result.size {
    every ahead in 0..i { result[ahead].0 < result[i].0 }
  }

  claim every (number, order) in result {
    db.orders.row(number) == order and order.variety_id == variety_id and order.status is :waiting
  }

  claim every number: Int {
    if db.orders.row(number) is some(order)
        and order.variety_id == variety_id
        and order.status is :waiting {
      result.any(row => row.0 == number)
    }
  }

  db.orders.all_with_key(it => it.line, variety_id).to_list()
}

pub fn wishes(db: State, variety_id: Str, date: time.Date) -> List<Wish> {
  claim result == waiting(db, variety_id).map(row => row.1.wish(date))

  waiting(db, variety_id).map(((_, order)) => order.wish(date))
}

// How many of the waiting orders, from the front, may have an offer or else sit out.
pub fn reach(db: State, variety_id: Str, date: time.Date) -> Size {
  claim every position in 0..waiting(db, variety_id).size {
    (position < result)
      == (db.varieties.row(variety_id)?.bed.as_of(date) is some(bed)
        and bed.is_lifted
        and forecast.first_shares(bed, wishes(db, variety_id, date))[..position + 1].sum()
          <= max(0, bed.bulbs - bed.keep))
  }

  variety = db.varieties.get(variety_id) else return 0
  forecast.within_reach(variety.bed.as_of(date), wishes(db, variety_id, date))
}

// Whether the spare bulbs would reach this order and every offer, if it stopped sitting out.
pub fn has_room_for(db: State, variety_id: Str, number: Int, date: time.Date) -> Bool {
  claim result
    == (db.varieties.row(variety_id)?.bed.as_of(date) is some(bed)
      and every position, (other, order) in waiting(db, variety_id) {
        if other == number or order.offer.as_of(date).stands() {
          bed.is_lifted
            and waiting(db, variety_id)[..position + 1]
                .sum(row => share_with(row, number, bed.summer, date))
              <= max(0, bed.bulbs - bed.keep)
        }
      })

  variety = db.varieties.get(variety_id) else return false
  rows = waiting(db, variety_id)
  wanted = rows.map(((other, order)) => {
    if other == number { Wish { quantity: order.quantity } } else { order.wish(date) }
  })

  current = variety.bed.as_of(date)
  prove forecast.first_shares(current, wanted)
    == rows.map(row => share_with(row, number, current.summer, date))
  prove every end in 0..=rows.size {
    forecast.first_shares(current, wanted)[..end].sum()
      == rows[..end].sum(row => share_with(row, number, current.summer, date))
  }

  reached = forecast.within_reach(current, wanted)
  rows[reached..].all(((other, order)) => other != number and not order.offer.as_of(date).stands())
}

// What an order asks of this summer, once the one with this number is back.
spec fn share_with(row: (Int, Order), number: Int, summer: Int, date: time.Date) -> Int {
  if row.0 != number and row.1.offer.as_of(date) == :sat_out(summer) { 0 } else { row.1.quantity }
}

// If this is false, there's no need to read the line for offers.
pub fn may_have_offers(db: State, variety_id: Str) -> Bool {
  claim result == any number: Int {
    db.orders.row(number) is some(order)
      and order.variety_id == variety_id
      and order.offer is :open(_) | :accepted(_) | :accepted_late(_)
  }

  not db.orders.all_with_key(it => it.offered, variety_id).keys().is_empty()
}

pub fn offer_count(db: State, variety_id: Str, date: time.Date) -> Int {
  if not may_have_offers(db, variety_id) { return 0 }
  waiting(db, variety_id).count(((_, order)) => order.offer.as_of(date).stands())
}

// The year that every screen has to give the order at this position in the line.
pub spec fn year_at(db: State, variety_id: Str, date: time.Date, position: Int) -> Int? {
  variety = try db.varieties.row(variety_id)
  try forecast.likely_years(variety.bed.as_of(date), wishes(db, variety_id, date)).get(position)
}

// And this is the year for an order that's placed now.
pub spec fn year_at_back(db: State, variety_id: Str, date: time.Date, quantity: Quantity) -> Int? {
  variety = try db.varieties.row(variety_id)
  forecast.year_if_ordered(variety.bed.as_of(date), wishes(db, variety_id, date), quantity)
}

// How many bulbs of a variety one collector is waiting for.
pub fn bulbs_awaited(db: State, variety_id: Str, collector_id: Str) -> Int {
  claim result == db.orders.sum(order => awaited_in(order, variety_id, collector_id))

  theirs = db.orders.all_with_key(it => it.awaited, collector_id).to_list()
  proof other_orders_add_nothing(db.orders.contents(), theirs, variety_id, collector_id)
  theirs.sum(((_, order)) => {
    if order.variety_id == variety_id and order.status is :waiting {
      Int(order.quantity)
    } else {
      0
    }
  })
}

spec fn awaited_in(order: Order, variety_id: Str, collector_id: Str) -> Int {
  is_awaited = order.variety_id == variety_id
    and order.collector_id == collector_id
    and order.status is :waiting
  if is_awaited { order.quantity } else { 0 }
}

// A sum over some of the orders is the sum over all of them, if those left out aren't awaited.
proof fn other_orders_add_nothing(
  all: SpecMap<Int, Order>,
  found: [(Int, Order)],
  variety_id: Str,
  collector_id: Str,
) {
  require every i in 0..found.size {
    every earlier in 0..i { found[earlier].0 < found[i].0 }
  }

  require every (number, order) in found { all.get(number) == order }
  require every number: Int {
    if all.get(number) is some(order) and awaited_in(order, variety_id, collector_id) > 0 {
      found.any(row => row.0 == number)
    }
  }

  claim found.sum(row => awaited_in(row.1, variety_id, collector_id))
    == all.entry_list().sum(entry => awaited_in(entry.value, variety_id, collector_id))

  if found.size > 0 {
    other_orders_add_nothing(all.without(found[0].0), found[1..], variety_id, collector_id)
  }
}

// Whether an earlier order is waiting, and isn't sitting out this year.
pub fn is_behind_another(db: State, variety_id: Str, number: Int, date: time.Date) -> Bool {
  claim result == any earlier: Int {
    earlier < number
      and db.orders.row(earlier) is some(order)
      and order.variety_id == variety_id
      and order.status is :waiting
      and order.offer.as_of(date) != :sat_out(date.year)
  }

  numbers = db.orders.all_with_key(it => it.line, variety_id).keys()
  numbers.any(
    other => other < number and db.orders.get(other)?.offer.as_of(date) != :sat_out(date.year)
  )
}
