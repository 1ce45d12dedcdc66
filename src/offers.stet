// How the grower offers orders their bulbs.
import calls
import server/backend { Staff, Tx }
import ../share/forecast
import ../share/offer { last_day_to_answer }
import ./access
import ./calendar { today }
import ./line
import ./order { Order }
import ./order_mail { tell_of_offer }
import ./state { State }

// Returns how many offers were made.
export mutation make(grower: Staff, edit db: State, edit tx: Tx, variety_id: Text) -> Int {
  date = today(tx.now)
  variety = access.tended_variety(db, grower, variety_id)
  if not variety.is_lifted_in(date.year) {
    fail calls.invalid("{variety.profile.name} is in the ground. Dig it and enter the count first.")
  }

  waiting = line.waiting(db, variety_id)
  reach = forecast.within_reach(variety.bed.as_of(date), line.wishes(db, variety_id, date))
  var made = 0
  for (number, saved) in waiting[..reach] {
    var order = saved.as_of(date)
    if order.offer is :not_made {
      order.offer = :open(last_day_to_answer(date))
      tell_of_offer(edit tx, number, order)
      made += 1
    }

    if order != saved { db.orders.put(number, order) }
  }

  made
}
