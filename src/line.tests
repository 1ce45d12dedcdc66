// Anyone can join, and then order and cancel without end. Those orders are never erased, so they
// mustn't add to the work that's done for the others. In a test, CPU time is counted in steps, and
// is the same on every machine.
import calls { Seen }
import tasks
import server/backend { fake_user }
import server/saved_state
import ../share/bed { Bed }
import ../share/tulip { Profile }
import ./catalog
import ./offers
import ./order { Status }
import ./orders
import ./served { has_later_confirmed, has_later_served }
import ./variety { Harvest, Variety }

const july = time.parse("2027-07-01T12:00:00Z") else panic("that's a time")

// Mal has many closed orders, and then 100 collectors are waiting for one bulb each.
fn littered(status: Status, closed: Int = 10_000) -> State {
  var db = State {}
  db.varieties.insert("absalon", Variety {
    profile: Profile { name: "Absalon" },
    bed: Bed { bulbs: 15, keep: 10, growth: 1.5, summer: 2027, is_lifted: true },
    harvests: [Harvest { year: 2027, planted: 10, counted: 15 }],
  })

  for _ in 0..closed { add_order(edit db, "mal", status) }
  for i in 0..100 { add_order(edit db, "collector-{i}", :waiting) }
  db
}

fn add_order(edit db: State, collector_id: Str, status: Status) {
  db.last_order_number += 1
  db.orders.insert(db.last_order_number, Order {
    variety_id: "absalon",
    collector_id,
    quantity: 1,
    placed_on: time.date(july),
    first_estimate: none,
    status,
  })
}

fn place_another(before: State) -> Int? {
  var db = copy before, tx = saved_state.fake_tx("mal", july)
  placed = orders.place(fake_user("mal"), edit db, edit tx, "absalon", Seen.of(0), 1)
  placed.standing?.place
}

const little_work = tasks.Limits { cpu: :total(1ms) }

test "placing an order, which holds up every other change, doesn't read the canceled ones" {
  db = littered(:canceled)
  expect tasks.isolated(limits: little_work, () => place_another(db)) == 101
}

test "no question about a line reads the orders that left it without bulbs" {
  (db, mal) = (littered(each(:canceled, :declined("No."))), fake_user("mal"))
  expect tasks.isolated(limits: little_work, () => bulbs_awaited(db, "absalon", "mal")) == 0
  expect not tasks.isolated(limits: little_work, () => has_later_served(db, "absalon", 0, 2027))
  expect not tasks.isolated(limits: little_work, () => has_later_confirmed(db, "absalon", 0, 2027))
  expect not tasks.isolated(
    limits: little_work,
    () => is_behind_another(db, "absalon", 10_001, time.date(july)),
  )
  expect tasks.isolated(limits: little_work, () => catalog.list(mal, db, july)).size == 1
  shown = tasks.isolated(limits: little_work, () => catalog.overview(mal, db, july, "absalon"))
  expect shown.line.size == 100
}

test "listing a collector's orders doesn't read the line for each one that has left it" {
  db = littered(each(:canceled, :declined("No."), :confirmed(2027), :posted(2027)))
  limits = tasks.Limits { cpu: :total(50ms) }
  expect tasks.isolated(limits: limits, () => orders.mine(fake_user("mal"), db, july).size)
    == 10_000
}

fn withdraw_any(before: State) -> Int {
  var db = copy before, tx = saved_state.fake_tx("grower", july)
  offers.withdraw_unfillable(edit db, edit tx, "absalon")
  offer_count(db, "absalon", time.date(july))
}

test "a line that has no offers isn't read to count or withdraw them" {
  db = littered(:waiting)
  expect tasks.isolated(limits: little_work, () => withdraw_any(db)) == 0
}
