// A variety's line of waiting orders. Nothing here says whose they are.
import ../share/forecast { Quantity }
import ./state { State }

// The waiting orders' numbers, from the front of the line to the back.
pub fn numbers(db: State, variety_id: Str) -> List<Int> {
  db.orders.all_with_key(it => it.line, variety_id).keys()
}

pub fn quantities(db: State, variety_id: Str) -> List<Quantity> {
  db.orders.all_with_key(it => it.line, variety_id).map(row => row.value().quantity)
}

pub fn has_earlier_waiting(db: State, variety_id: Str, number: Int) -> Bool {
  claim result == any earlier: Int {
    earlier < number
      and db.orders.row(earlier) is some(order)
      and order.variety_id == variety_id
      and order.status is :waiting
  }

  numbers(db, variety_id).any(other => other < number)
}

pub fn has_later_served(db: State, variety_id: Str, number: Int) -> Bool {
  claim result == any later: Int {
    later > number
      and db.orders.row(later) is some(order)
      and order.variety_id == variety_id
      and order.status is :confirmed(_) | :posted(_)
  }

  orders = db.orders.all_with_key(it => it.variety, variety_id).to_list()
  orders.any(((other, order)) => other > number and order.is_served())
}
