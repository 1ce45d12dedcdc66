// A variety's line of waiting orders.
import ../share/forecast { Quantity }
import ./order { Order }
import ./state { State }

// The waiting orders' numbers, from the front of the line to the back.
pub fn numbers(db: State, variety_id: Str) -> List<Int> {
  db.orders.all_with_key(it => it.line, variety_id).keys()
}

pub fn quantities(db: State, variety_id: Str) -> List<Quantity> {
  db.orders.all_with_key(it => it.line, variety_id).map(row => row.value().quantity)
}

// How many bulbs of a variety one collector is waiting for.
pub fn bulbs_awaited(db: State, variety_id: Str, collector_id: Str) -> Int {
  claim result == db.orders.sum(order => awaited_in(order, variety_id, collector_id))

  theirs = db.orders.all_with_key(it => it.collector, collector_id).to_list()
  proof other_orders_add_nothing(db.orders.contents(), theirs, variety_id, collector_id)
  theirs.sum(((_, order)) => {
    if order.variety_id == variety_id and order.status is :waiting { Int(order.quantity) } else { 0 }
  })
}

spec fn awaited_in(order: Order, variety_id: Str, collector_id: Str) -> Int {
  is_awaited = order.variety_id == variety_id
    and order.collector_id == collector_id
    and order.status is :waiting
  if is_awaited { order.quantity } else { 0 }
}

// A sum over some of the orders is the sum over all of them, if those left out aren't awaited.
proof fn other_orders_add_nothing(all: SpecMap<Int, Order>, found: [(Int, Order)], variety_id: Str, collector_id: Str) {
  require every i in 0..found.size { every earlier in 0..i { found[earlier].0 < found[i].0 } }
  require every (number, order) in found { all.get(number) == order }
  require every number: Int {
    if all.get(number) is some(order) and awaited_in(order, variety_id, collector_id) > 0 {
      found.any(row => row.0 == number)
    }
  }
  claim found.sum(row => awaited_in(row.1, variety_id, collector_id))
    == all.entry_list().sum(entry => awaited_in(entry.value, variety_id, collector_id))

  if found.size > 0 {
    other_orders_add_nothing(all.without(found[0].0), found[1..], variety_id, collector_id)
  }
}

pub fn has_earlier_waiting(db: State, variety_id: Str, number: Int) -> Bool {
  claim result == any earlier: Int {
    earlier < number
      and db.orders.row(earlier) is some(order)
      and order.variety_id == variety_id
      and order.status is :waiting
  }

  numbers(db, variety_id).any(other => other < number)
}

pub fn has_later_served(db: State, variety_id: Str, number: Int) -> Bool {
  claim result == any later: Int {
    later > number
      and db.orders.row(later) is some(order)
      and order.variety_id == variety_id
      and order.status is :confirmed(_) | :posted(_)
  }

  orders = db.orders.all_with_key(it => it.variety, variety_id).to_list()
  orders.any(((other, order)) => other > number and order.is_served())
}
