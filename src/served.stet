// A variety's served orders, which have left its line by being confirmed, and may have been posted.
import ./order { Status }
import ./state { State }

// Whether any order from this year's harvest is confirmed, and hasn't been posted.
pub fn has_confirmed(db: State, variety_id: Str, year: Int) -> Bool {
  claim result == any number: Int {
    db.orders.row(number) is some(order)
      and order.variety_id == variety_id
      and order.status == :confirmed(year)
  }

  has_any(db, variety_id, none, status => status == :confirmed(year))
}

// Here and below, the orders from a harvest before `year` don't count.
pub fn has_later_served(db: State, variety_id: Str, number: Int, year: Int) -> Bool {
  claim result == any later: Int {
    later > number
      and db.orders.row(later) is some(order)
      and order.variety_id == variety_id
      and order.status is :confirmed(dug_in) | :posted(dug_in)
      and dug_in >= year
  }

  has_any(db, variety_id, number, status => {
    status is :confirmed(dug_in) | :posted(dug_in) and dug_in >= year
  })
}

pub fn has_later_confirmed(db: State, variety_id: Str, number: Int, year: Int) -> Bool {
  claim result == any later: Int {
    later > number
      and db.orders.row(later) is some(order)
      and order.variety_id == variety_id
      and order.status is :confirmed(dug_in)
      and dug_in >= year
  }

  has_any(db, variety_id, number, status => status is :confirmed(dug_in) and dug_in >= year)
}

// Looks at the served orders after the one with this number, or at all of them if that's none.
fn has_any(db: State, variety_id: Str, after: Int?, is_wanted: pure fn(Status) -> Bool) -> Bool {
  db.orders.all_with_key(it => it.served, variety_id).keys().any(number => {
    if after is some(earlier) and number <= earlier { return false }
    db.orders.get(number) is some(order) and is_wanted(order.status)
  })
}
