// These tests break each rule on purpose. The mutations never do, so nothing else would notice if a
// rule were weakened or removed.
import time
import ../share/bed { Bed }
import ../share/forecast { Quantity }
import ../share/offer { Offer }
import ../share/tulip { Profile }
import ./order { Status }
import ./variety { Harvest }

const july = time.parse("2027-07-01T12:00:00Z") else panic("that's a time")

fn new_order(collector_id: Str, quantity: Quantity) -> Order {
  Order {
    variety_id: "absalon",
    collector_id,
    quantity,
    placed_on: time.date(july),
    first_estimate: none,
  }
}

// Absalon has five bulbs to spare. Ann is waiting for three, and Bo for two and then one more.
fn sample_state() -> State {
  var sample = State { last_order_number: 4 }
  sample.varieties.insert("absalon", Variety {
    profile: Profile { name: "Absalon" },
    bed: Bed { bulbs: 15, keep: 10, growth: 1.5, summer: 2027, is_lifted: true },
    harvests: [Harvest { year: 2027, planted: 10, counted: 15 }],
  })

  sample.orders.insert(1, new_order("ann", 3))
  sample.orders.insert(2, new_order("bo", 2))
  sample.orders.insert(3, new_order("bo", 1))
  sample.orders.insert(4, Order { ..new_order("ann", 1), status: :canceled })
  sample
}

// Returns the name of the first rule that the edit breaks, or "" if it's allowed.
fn broken_by(
  user_id: Str,
  before: State = sample_state(),
  now: Moment = july,
  make_edit: fn(edit State),
) -> Text {
  role: Role = if user_id == "grower" { :grower } else { :collector }
  var after = copy before, tx = saved_state.fake_tx(user_id, now, role.rank())
  make_edit(edit after)
  saved_state.run_rules(before, after, edit tx)
  broken = tx.broken_rule else return ""
  "{broken.text()}"
}

fn set_status(edit db: State, number: Int, status: Status) {
  _ = db.orders.update(number, order => { order.status = status })
}

fn add_order(edit db: State, number: Int, collector_id: Str, quantity: Quantity = 1) {
  db.orders.insert(number, new_order(collector_id, quantity))
  db.last_order_number = max(db.last_order_number, number)
}

// Serves an order without any of the mutation's checks.
fn force_handover(edit db: State, number: Int) {
  quantity = db.orders.get(number)?.quantity else panic("there's no such order")
  set_status(edit db, number, :confirmed(2027))
  edit_variety(edit db, variety => {
    variety.bed.bulbs -= quantity
    variety.harvests[0].sent += quantity
    variety.total_sent += quantity
  })
}

fn edit_variety(edit db: State, make_edit: fn(edit Variety)) {
  _ = db.varieties.update("absalon", variety => make_edit(edit variety))
}

fn with_two_served() -> State {
  var db = sample_state()
  for number in [1, 2] { force_handover(edit db, number) }
  db
}

test "no handover goes below the number to keep" {
  expect broken_by("grower", db => {
    for number in [1, 2] { force_handover(edit db, number) }
  }) == ""

  keep = each(10, 9)
  broken = broken_by("grower", before: with_two_served(), db => {
    edit_variety(edit db, variety => { variety.bed.keep = keep })
    force_handover(edit db, 3)
  })

  expect broken.contains("number to keep")
}

test "nothing is posted while a corrected count is below the number to keep" {
  var before = with_two_served()
  expect broken_by("grower", before: before, db => set_status(edit db, 1, :posted(2027))) == ""
  edit_variety(edit before, variety => { variety.bed.bulbs -= 1 })
  expect broken_by("grower", before: before, db => set_status(edit db, 1, :posted(2027)))
    .contains("number to keep")
}

test "an order is only posted if its harvest could spare it, and until New Year, the bed too" {
  (counted, bulbs, years_later) = (each(14, 15), each(9, 10), each(-1, 0, 1))
  var before = with_two_served()
  edit_variety(edit before, variety => {
    variety.harvests[0].counted = counted
    variety.bed.bulbs = bulbs
  })

  now = july + 24h * 365 * years_later
  broken =
    broken_by("grower", before: before, now: now, db => set_status(edit db, 1, :posted(2027)))
  is_fair = counted == 15 and (bulbs == 10 or years_later == 1)
  expect broken == (if is_fair { "" } else { "a parcel leaves the number to keep" })
}

test "a handover comes off this year's count" {
  from_last_years = broken_by("grower", now: july + 24h * 365, db => {
    force_handover(edit db, 1)
    set_status(edit db, 1, :confirmed(2028))
  })

  expect from_last_years.contains("this year's count")

  var planted = sample_state()
  edit_variety(edit planted, variety => { variety.bed.is_lifted = false })
  expect broken_by("grower", before: planted, db => force_handover(edit db, 1))
    .contains("this year's count")

  not_taken_off = broken_by("grower", db => {
    force_handover(edit db, 1)
    edit_variety(edit db, variety => { variety.bed.bulbs = 15 })
  })

  expect not_taken_off.contains("this year's count")
  expect broken_by("grower", db => set_status(edit db, 1, :confirmed(2027)))
    .contains("match the orders")
  expect broken_by("grower", db => set_status(edit db, 1, :posted(2027))) == out_of_step
}

// Absalon's count was 15, and five of those have gone.
fn broken_by_editing(make_edit: fn(edit Variety)) -> Text {
  broken_by("grower", before: with_two_served(), db => edit_variety(edit db, make_edit))
}

const miscounted = "a bed has what was counted and hasn't gone"

test "a corrected count can't bring back the bulbs that have gone" {
  (bulbs, (summer, is_lifted)) = (each(11, 16, 10), each((2027, true), (2028, false)))
  var before = with_two_served()
  edit_variety(edit before, variety => { variety.bed = Bed { ..variety.bed, summer, is_lifted } })
  broken = broken_by("grower", before: before, db => edit_variety(edit db, variety => {
    variety.harvests[0].counted = 16
    variety.bed.bulbs = bulbs
  }))

  expect broken == (if bulbs == 11 { "" } else { miscounted })
}

test "a correction never wipes out a loss or a gain that was entered after replanting" {
  (bulbs, counted) = (each(7, 10, 13), each(15, 12, 16))
  var before = with_two_served()
  edit_variety(edit before, it => {
    it.bed = Bed { ..it.bed, bulbs, summer: 2028, is_lifted: false }
  })

  broken = broken_by("grower", before: before, db => edit_variety(edit db, variety => {
    variety.harvests[0].counted = counted
    variety.bed = Bed { ..variety.bed, bulbs: counted - 5, summer: 2027, is_lifted: true }
  }))

  expect broken == (if bulbs == 10 { "" } else { "a correction never wipes out a loss or a gain" })
}

test "what's replanted is what was left, and is due next summer" {
  (bulbs, summer) = (each(10, 15), each(2027, 2028, 2029))
  broken = broken_by_editing(it => { it.bed = Bed { ..it.bed, bulbs, summer, is_lifted: false } })
  expect broken == (if bulbs == 10 and summer == 2028 { "" } else { miscounted })
}

test "a lifted bed can't gain bulbs, or be listed without a count" {
  expect broken_by_editing(variety => { variety.bed.bulbs += 1 }) == miscounted
  bed = Bed { bulbs: 15, keep: 10, growth: 1.5, summer: 2027, is_lifted: true }
  uncounted = Variety { profile: Profile { name: "Viceroy" }, bed }
  expect broken_by("grower", db => db.varieties.insert("viceroy", uncounted)) == miscounted
}

test "a harvest's handovers match the orders of its year, and so does the total" {
  forgotten = broken_by_editing(variety => {
    variety.harvests[0].sent = 0
    variety.bed.bulbs = 15
  })

  undone = broken_by_editing(variety => {
    variety.harvests.clear()
    variety.bed.is_lifted = false
  })

  expect each(forgotten, undone) == "a harvest's handovers match the orders of its year"
  not_added = broken_by("grower", db => {
    force_handover(edit db, 1)
    edit_variety(edit db, variety => { variety.total_sent = 0 })
  })

  expect not_added == "the bulbs that were sent match the orders"
}

test "only this year's harvest changes" {
  var before = with_two_served()
  edit_variety(edit before, variety => { variety.bed.is_lifted = false })
  saved = Harvest { year: 2027, planted: 10, counted: 15, sent: 5 }
  harvests: List<Harvest> =
    each([], [Harvest { ..saved, sent: 0 }], [saved, Harvest { ..saved, year: 2029 }])
  broken = broken_by("grower", before: before, now: july + 24h * 365, db => {
    edit_variety(edit db, variety => { variety.harvests = harvests })
  })

  expect broken == "only this year's harvest changes"
}

test "a year has just one harvest" {
  expect broken_by_editing(variety => variety.harvests.push(variety.harvests[0]))
    == "each harvest is later than the last"
}

test "orders are served in sequence" {
  expect broken_by("grower", db => force_handover(edit db, 2)).contains("in sequence")
  number = each(1, 2)
  broken = broken_by("grower", before: with_two_served(), db => {
    set_status(edit db, number, :waiting)
    edit_variety(edit db, variety => variety.put_back(if number == 1 { 3 } else { 2 }))
  })

  expect broken == (if number == 1 { "orders are served in sequence" } else { "" })
}

test "only a held order goes back past a later one, and only if that has been posted" {
  (keep, later) = (each(10, 11), each(Status.confirmed(2027), Status.posted(2027)))
  var before = with_two_served()
  set_status(edit before, 2, later)
  edit_variety(edit before, variety => { variety.bed.keep = keep })
  expect broken_by("grower", before: before, db => force_return(edit db, 1, :waiting))
    == (if keep == 11 and later is :posted(_) { "" } else { "orders are served in sequence" })
}

test "an order goes back past a later one from an earlier year's harvest, and no other" {
  year = each(2026, 2027, 2028)
  var before = with_two_served()
  set_status(edit before, 2, each(Status.confirmed(year), Status.posted(year)))
  expect broken_by("grower", before: before, db => force_return(edit db, 1, :waiting))
    == (if year == 2026 { "" } else { "orders are served in sequence" })
}

test "a new order joins the back of the line" {
  expect broken_by("cy", db => add_order(edit db, 5, "cy")) == ""
  expect broken_by("cy", db => add_order(edit db, 0, "cy")).contains("joins the back")
  expect broken_by("cy", db => db.orders.insert(9, new_order("cy", 1))).contains("joins the back")
  expect broken_by("grower", db => { db.last_order_number = 0 }).contains("joins the back")
}

test "a closed variety takes no new order, and keeps its line" {
  var closed = sample_state()
  edit_variety(edit closed, variety => { variety.is_open = false })
  expect broken_by("cy", before: closed, db => add_order(edit db, 5, "cy"))
    .contains("closed variety")
  expect broken_by("grower", before: closed, db => force_handover(edit db, 1)) == ""
}

test "nobody waits for more than ten of a variety" {
  (quantity, broken) = each((7, ""), (8, "nobody waits for more than ten of a variety"))
  var before = sample_state()
  expect broken_by("ann", db => add_order(edit db, 5, "ann", quantity)) == broken

  force_handover(edit before, 1)
  add_order(edit before, 5, "ann", quantity)
  expect broken_by("grower", before: before, db => force_return(edit db, 1, :waiting)) == broken
}

test "an order never grows or changes hands" {
  expect broken_by("ann", db => db.orders.put(1, new_order("ann", 2))) == ""
  changed = each(new_order("ann", 4), new_order("bo", 3), Order {
    ..new_order("ann", 3),
    variety_id: "other",
  })

  expect broken_by("ann", db => db.orders.put(1, changed)).contains("never grows")
  expect broken_by("grower", db => db.orders.remove(1)).contains("never grows")
}

test "a closed order can't take its old place back" {
  var before = sample_state()
  set_status(edit before, 4, each(:canceled, :declined("No."), :posted(2026)))
  expect broken_by("grower", before: before, db => set_status(edit db, 4, :waiting))
    .contains("stays closed")
}

const out_of_step = "an order goes step by step, and keeps its year"

// Moves an order on, and returns its bulbs to the count.
fn force_return(edit db: State, number: Int, status: Status) {
  quantity = db.orders.get(number)?.quantity else panic("there's no such order")
  set_status(edit db, number, status)
  edit_variety(edit db, variety => variety.put_back(quantity))
}

test "an order is confirmed with this year on it, and before it's posted" {
  status: Status = each(:confirmed(2026), :confirmed(2028), :posted(2027), :posted(2026))
  broken = broken_by("grower", db => {
    force_handover(edit db, 1)
    set_status(edit db, 1, status)
  })

  expect broken == out_of_step
}

test "a confirmed order keeps its year" {
  status: Status = each(:confirmed(2026), :posted(2026), :posted(2028))
  expect broken_by("grower", before: with_two_served(), db => set_status(edit db, 1, status))
    == out_of_step
}

test "last year's order can be posted, but not taken back" {
  var before = with_two_served()
  expect broken_by("grower", before: before, db => force_return(edit db, 2, :waiting)) == ""
  set_status(edit before, 2, :confirmed(2026))
  last_years = Harvest { year: 2026, planted: none, counted: 12, sent: 2 }
  edit_variety(edit before, variety => variety.harvests.insert(0, last_years))
  expect broken_by("grower", before: before, db => force_return(edit db, 2, :waiting))
    == out_of_step
  expect broken_by("grower", before: before, db => set_status(edit db, 2, :posted(2026))) == ""
}

test "a declined order's bulbs go back if it's this year's, and stay off if it's an earlier one's" {
  (year, is_returned, broken) = each(
    (2026, false, ""),
    (2026, true, "a harvest's handovers match the orders of its year"),
    (2027, false, "a harvest's handovers match the orders of its year"),
    (2027, true, ""),
    (2028, false, out_of_step),
    (2028, true, out_of_step),
  )

  var before = with_two_served()
  set_status(edit before, 2, :confirmed(year))
  expect broken == broken_by("grower", before: before, db => {
    set_status(edit db, 2, :declined("No."))
    edit_variety(edit db, it => if is_returned { it.put_back(2) } else { it.total_sent -= 2 })
  })
}

test "last year's bulbs don't go back into the ground either" {
  var before = with_two_served()
  edit_variety(edit before, it => { it.bed = Bed { ..it.bed, summer: 2028, is_lifted: false } })
  broken = broken_by("grower", before: before, now: july + 24h * 365, db => {
    set_status(edit db, 2, :declined("No."))
    edit_variety(edit db, variety => {
      variety.total_sent -= 2
      variety.bed.bulbs += 2
    })
  })

  expect broken == "a handover comes off this year's count"
}

test "an order starts by waiting, and can only be canceled while it waits" {
  expect broken_by("bo", before: with_two_served(), db => force_return(edit db, 2, :canceled))
    == out_of_step
  broken = broken_by("cy", db => {
    add_order(edit db, 5, "cy")
    set_status(edit db, 5, :canceled)
  })

  expect broken == out_of_step
}

test "a declined order's bulbs don't go to the next if they can't be spared" {
  var before = sample_state()
  before.orders.put(2, new_order("bo", 3))
  force_handover(edit before, 1)
  (keep, is_lifted) = each((12, true), (13, true), (12, false))
  edit_variety(edit before, variety => { variety.bed = Bed { ..variety.bed, keep, is_lifted } })
  broken = broken_by("grower", before: before, db => {
    set_status(edit db, 1, :declined("No."))
    set_status(edit db, 2, :confirmed(2027))
  })

  expect broken
    == (if keep == 12 and is_lifted { "" } else { "an order is only confirmed from spare bulbs" })
}

test "an order's variety is listed" {
  expect broken_by("grower", db => db.varieties.remove("absalon")).contains("is listed")
}

const not_theirs = "nobody decides for someone else"

test "only a grower can set someone else's name" {
  expect broken_by(each("ann", "grower"), db => db.names.put("ann", "Ann")) == ""
  expect broken_by("bo", db => db.names.put("ann", "Ann")) == not_theirs
}

test "nobody sets someone else's address" {
  address = Private<Address>("ann", "Heereweg 1")
  expect broken_by("ann", db => db.addresses.put("ann", address)) == ""
  expect broken_by(each("bo", "grower"), db => db.addresses.put("ann", address)) == not_theirs
}

test "only a grower changes a variety" {
  user_id = each("grower", "ann")
  broken = broken_by(user_id, db => {
    _ = db.varieties.update("absalon", it => { it.bed.keep = 0 })
  })

  expect broken == (if user_id == "grower" { "" } else { not_theirs })
  expect broken_by("ann", db => db.varieties.remove("absalon")) == not_theirs
}

test "only its collector places, reduces or cancels an order, and only a grower declines it" {
  other = each("bo", "grower")
  expect broken_by(other, db => add_order(edit db, 5, "ann")) == not_theirs
  expect broken_by(other, db => db.orders.put(1, new_order("ann", 2))) == not_theirs
  expect broken_by(other, db => set_status(edit db, 1, :canceled)) == not_theirs
  expect broken_by("ann", db => set_status(edit db, 1, :canceled)) == ""
  expect broken_by("bo", db => set_status(edit db, 1, :declined("No."))) == not_theirs
  expect broken_by("grower", db => set_status(edit db, 1, :declined("No."))) == ""
}

fn july_the(day: Int) -> time.Date { time.Date.of(2027, 7, day) else panic("that's a date") }

fn set_offer(edit db: State, number: Int, offer: Offer) {
  _ = db.orders.update(number, order => { order.offer = offer })
}

fn set_choice(edit db: State, year: Int?) {
  _ = db.orders.update(1, order => { order.chose_to_sit_out_in = year })
}

fn with_anns_offer(offer: Offer) -> State {
  var db = sample_state()
  db.addresses.put("ann", Private<Address>("ann", "Heereweg 1"))
  set_offer(edit db, 1, offer)
  db
}

const offer_out_of_step = "an offer goes step by step"

test "an offer is made, answered and withdrawn in that order, each by the right person" {
  (open, accepted) = (Offer.open(july_the(15)), Offer.accepted(july_the(15)))
  offers: List<Offer> = [
    :not_made,
    open,
    :open(july_the(16)),
    accepted,
    :sat_out(2027),
    :sat_out(2028),
    :accepted_late(2027),
  ]
  (was, now) = (offers[each(0, 1, 3, 4, 6)], offers[each(0..7)])
  user_id = each("ann", "bo", "grower")
  decider = match (was, now) {
    (:not_made, _) if now == open => "grower"
    (:open(_) | :accepted(_) | :accepted_late(_), :not_made) => "grower"
    (:open(_), :accepted(_)) => "ann"
    (:open(_) | :accepted(_) | :accepted_late(_), :sat_out(2027)) => "ann"
    else => "nobody"
  }

  broken = broken_by(user_id, before: with_anns_offer(was), db => {
    set_offer(edit db, 1, now)
    if was.stands() and now is :sat_out(year) { set_choice(edit db, year) }
  })

  if was == now or user_id == decider {
    expect broken == ""
  } else {
    expect broken == not_theirs or (decider == "nobody" and broken == offer_out_of_step)
  }
}

test "an order that's unanswered or sits out isn't confirmed, and a confirmed one has no offer" {
  offer: Offer = each(:open(july_the(15)), :sat_out(2027), :accepted(july_the(15)), :sat_out(2026))
  is_cleared = each(true, false)
  broken = broken_by("grower", before: with_anns_offer(offer), db => {
    force_handover(edit db, 1)
    if is_cleared { set_offer(edit db, 1, :not_made) }
  })

  is_fair = offer == :sat_out(2026) or (offer is :accepted(_) and is_cleared)
  expect broken == (if is_fair { "" } else { offer_out_of_step })
}

test "an order has no offer when it's placed or taken back" {
  placed = broken_by("cy", db => {
    add_order(edit db, 5, "cy")
    set_offer(edit db, 5, :sat_out(2027))
  })

  taken_back = broken_by("grower", before: with_two_served(), db => {
    force_return(edit db, 2, :waiting)
    set_offer(edit db, 2, :accepted(july_the(15)))
  })

  expect each(placed, taken_back) == offer_out_of_step
}

test "a lapse can be saved, but not forgotten or made up" {
  (before, now) = (with_anns_offer(:open(july_the(15))), july + 24h * 15)
  lapsed_in: List<Int> = each([2027], [], [2026, 2027])
  broken = broken_by("grower", before: before, now: now, db => {
    set_offer(edit db, 1, :sat_out(2027))
    _ = db.orders.update(1, order => { order.lapsed_in = lapsed_in })
  })

  expect broken == (if lapsed_in == [2027] { "" } else { offer_out_of_step })
}

test "a choice to sit out is saved with its year, and isn't forgotten or made up" {
  (year, unremembered) = (each(none, some(2026), some(2027)), "a choice to sit out is remembered")
  choosing = broken_by("ann", before: with_anns_offer(:open(july_the(15))), db => {
    set_offer(edit db, 1, :sat_out(2027))
    set_choice(edit db, year)
  })

  var chosen = with_anns_offer(:sat_out(2027))
  set_choice(edit chosen, 2027)
  changing = broken_by("ann", before: chosen, db => set_choice(edit db, year))
  expect each(choosing, changing) == (if year == 2027 { "" } else { unremembered })
  expect broken_by("ann", db => set_choice(edit db, 2027)) == unremembered
}

test "an offer isn't accepted without an address" {
  var before = with_anns_offer(:open(july_the(15)))
  before.addresses.remove("ann")
  expect broken_by("ann", before: before, db => set_offer(edit db, 1, :accepted(july_the(15))))
    == offer_out_of_step
}

fn with_anns_lapse() -> State {
  var db = with_anns_offer(:sat_out(2027))
  _ = db.orders.update(1, order => order.lapsed_in.push(2027))
  db
}

fn broken_by_accepting_late(user_id: Str, before: State, year: Int = 2027) -> Text {
  broken_by(user_id, before: before, db => set_offer(edit db, 1, :accepted_late(year)))
}

test "only its collector accepts late, for this year, with an address and not after a choice" {
  var before = with_anns_lapse()
  expect broken_by_accepting_late("ann", before) == ""
  expect broken_by_accepting_late(each("bo", "grower"), before) == not_theirs
  expect broken_by_accepting_late("ann", before, year: 2028) == offer_out_of_step
  if each(true, false) { before.addresses.remove("ann") } else { set_choice(edit before, 2027) }
  expect broken_by_accepting_late("ann", before) == offer_out_of_step
}

test "an order is only passed over if it sits out this year, by choice or by a lapse" {
  (offer, is_fair) = each(
    (Offer.sat_out(2027), true),
    (Offer.open(july_the(9)), true),
    (Offer.open(july_the(10)), false),
    (Offer.accepted(july_the(9)), false),
    (Offer.sat_out(2026), false),
    (Offer.sat_out(2028), false),
  )

  (before, now) = (with_anns_offer(offer), july + 24h * 9)
  expect broken_by("grower", before: before, now: now, db => force_handover(edit db, 2))
    == (if is_fair { "" } else { "orders are served in sequence" })
}

const overpromised = "the spare bulbs can fill every offer"

test "an offer needs bulbs for itself, and for each earlier order that isn't sitting out" {
  (anns, number) = (each(Offer.not_made, Offer.sat_out(2027)), each(2, 3))
  broken = broken_by("grower", before: with_anns_offer(anns), db => {
    set_offer(edit db, number, :open(july_the(15)))
  })

  expect broken == (if anns is :not_made and number == 3 { overpromised } else { "" })
}

test "a late acceptance needs bulbs for itself, and leaves each later offer its own" {
  (keep, offered, broken) =
    each((10, 2, ""), (10, 3, overpromised), (12, 0, ""), (13, 0, overpromised))
  var before = with_anns_lapse()
  edit_variety(edit before, variety => { variety.bed.keep = keep })
  for number in 2..=offered { set_offer(edit before, number, :open(july_the(15))) }
  expect broken_by_accepting_late("ann", before) == broken
}

test "an offer doesn't outlast its bulbs" {
  before = with_anns_offer(
    each(Offer.open(july_the(15)), Offer.accepted(july_the(15)), Offer.accepted_late(2027))
  )
  (keep, summer) = (each(12, 13), each(2027, 2028))
  broken = broken_by("grower", before: before, db => edit_variety(edit db, variety => {
    variety.bed = Bed { ..variety.bed, keep, summer, is_lifted: summer == 2027 }
  }))

  expect broken == (if keep == 12 and summer == 2027 { "" } else { overpromised })
}
