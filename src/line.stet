// A variety's line of waiting orders. Nothing here says whose they are.
import ../share/forecast { Quantity }
import ./state { State }

// The waiting orders' numbers, from the front of the line to the back.
pub fn numbers(db: State, variety_id: Str) -> List<Int> {
  db.orders.all_with_key(it => it.line, variety_id).keys()
}

pub fn quantities(db: State, variety_id: Str) -> List<Quantity> {
  db.orders.all_with_key(it => it.line, variety_id).map(row => row.value().quantity)
}
