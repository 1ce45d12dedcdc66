// Anyone can join, and then order and cancel without end. Those orders are never erased, so they
// mustn't add to the work that's done for the others. In a test, CPU time is counted in steps, and
// is the same on every machine.
import calls { Seen }
import tasks
import server/backend { fake_user }
import server/saved_state
import ../share/bed { Bed }
import ../share/tulip { Profile }
import ./order { Status }
import ./orders
import ./variety { Harvest, Variety }

const july = time.parse("2027-07-01T12:00:00Z") else panic("that's a time")

// Mal has many closed orders, and then 100 collectors are waiting for one bulb each.
fn littered(status: Status, closed: Int = 10_000) -> State {
  var db = State {}
  db.varieties.insert("absalon", Variety {
    profile: Profile { name: "Absalon" },
    bed: Bed { bulbs: 15, keep: 10, growth: 1.5, summer: 2027, is_lifted: true },
    harvests: [Harvest { year: 2027, planted: 10, counted: 15 }],
  })

  for _ in 0..closed { add_order(edit db, "mal", status) }
  for i in 0..100 { add_order(edit db, "collector-{i}", :waiting) }
  db
}

fn add_order(edit db: State, collector_id: Str, status: Status) {
  db.last_order_number += 1
  db.orders.insert(db.last_order_number, Order {
    variety_id: "absalon",
    collector_id,
    quantity: 1,
    placed_on: time.date(july),
    first_estimate: none,
    status,
  })
}

fn place_another(before: State) -> Int? {
  var db = copy before, tx = saved_state.fake_tx("mal", july)
  placed = orders.place(fake_user("mal"), edit db, edit tx, "absalon", Seen.of(0), 1)
  placed.standing?.place
}

const little_work = tasks.Limits { cpu: :total(1ms) }

test "placing an order, which holds up every other change, doesn't read the canceled ones" {
  db = littered(:canceled)
  expect tasks.isolated(limits: little_work, () => place_another(db)) == 101
}
