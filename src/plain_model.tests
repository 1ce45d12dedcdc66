// Runs one variety through generated years, on the server and on a plain model of its rules. They
// have to accept the same steps, and show the same bed, harvests and orders after each.
import calls { Edit, Seen }
import test_tabs { css }
import time
import server/scenarios { TestClient }
import ../share/forecast { Quantity }
import ../share/offer { Offer }
import ./account { joined, signed_in }
import ./catalog
import ./garden {
  ask, dig, give_address, plant, plant_again, post, skip_to, tally, the_grower, undo_dig,
}
import ./handovers
import ./main { play }
import ./offers
import ./order { Status }
import ./orders { Choice, OwnOrder }
import ./parcels
import ./varieties { Details }

type Few = Int where 0 <= it <= 30
type Pick = Int where 0 <= it <= 5
type Decision = take_fewer | cancel | accept | sit_out | confirm | take_back | decline | post

type Step =
  | order(Quantity)
  | decide(Decision, Pick)
  | count(Few)
  | undo_count
  | replant
  | set_bulbs(Few)
  | set_keep(Few)
  | make_offers
  | next_week
  | next_year

type Steps = List<Step> where it.size <= 25
type FewSteps = List<Step> where it.size <= 8

// `last_day` is none unless it has an offer that wasn't accepted late.
data Wish {
  quantity: Quantity,
  status: Status = :waiting,
  last_day: time.Date? = none,
  is_accepted: Bool = false,
  is_late: Bool = false,
  sits_out: Bool = false,
  was_silent: Bool = false,
  lapses: List<Int> = [],
}

fn Wish.end_offer(edit self) {
  @last_day = none
  @is_accepted = false
  @is_late = false
}

fn Wish.has_offer(self) -> Bool { @last_day is not none or @is_late }

fn Wish.is_unanswered(self) -> Bool { @last_day is not none and not @is_accepted }

fn Wish.offer(self, year: Int) -> Offer {
  if @sits_out { return :sat_out(year) }
  if @is_late { return :accepted_late(year) }
  last_day = @last_day else return :not_made
  if @is_accepted { :accepted(last_day) } else { :open(last_day) }
}

data Count { year: Int, counted: Int, planted: Int }

// This saves no totals. What has gone is always added up from the orders. `written_off` has those
// that were declined in a later year, as they were before that.
data Model {
  year: Int = 2027,
  weeks: Int = 0,
  keep: Int = 12,
  planted: Int = 10,
  is_lifted: Bool = false,
  counts: List<Count> = [],
  wishes: List<Wish> = [],
  written_off: List<Wish> = [],
}

// Each year begins on 1 March here, and the steps are too few to reach October.
fn Model.date(self, days_later: Int = 0) -> time.Date {
  time.Date.of(@year, 3, 1)?.plus_days(@weeks * 7 + days_later) else panic("that's a date")
}

fn Model.summer(self) -> Int {
  if not @is_lifted and @latest() is not none { @year + 1 } else { @year }
}

// Whether the lifted spare bulbs can fill this order, and each earlier one that isn't sitting out.
fn Model.can_fill(self, at: Int) -> Bool {
  wanted = @wishes[..at + 1].filter(it => it.status is :waiting and not it.sits_out)
  @is_lifted and @bulbs() - wanted.sum(it => Int(it.quantity)) >= @keep
}

// This tries it, and looks for an offer that's left without its bulbs.
fn Model.can_accept_late(self, at: Int) -> Bool {
  if @wishes[at].status is not :waiting or not @wishes[at].sits_out or not @wishes[at].was_silent {
    return false
  }

  var tried = copy self
  tried.wishes[at].sits_out = false
  for other, wish in @wishes {
    if (other == at or wish.has_offer()) and not tried.can_fill(other) { return false }
  }

  true
}

fn Model.likely_year(self, at: Int) -> Int? {
  var bulbs = @bulbs(), is_left = @wishes.map(it => it.status is :waiting)
  for year in @summer()..@summer() + 30 {
    if year > @year or not @is_lifted { bulbs = min(bulbs * 135 / 100, 100_000) }
    for i, wish in @wishes {
      if not is_left[i] or (wish.sits_out and year == @year) { continue }
      if bulbs - wish.quantity < @keep { break }
      if i == at { return year }
      bulbs -= wish.quantity
      is_left[i] = false
    }
  }

  none
}

// What follows by itself from a step.
fn Model.settle(edit self) {
  (today, year) = (@date(), @year)
  for edit wish in @wishes {
    if wish.is_unanswered() and wish.last_day is some(last_day) and last_day < today {
      if not wish.lapses.has(last_day.year) { wish.lapses.push(last_day.year) }
      wish.was_silent = true
      wish.sits_out = last_day.year == year
      wish.end_offer()
    }
  }

  for at in 0..@wishes.size {
    if @wishes[at].status is not :waiting or not @can_fill(at) { @wishes[at].end_offer() }
  }
}

fn Model.sent_in(self, year: Int) -> Int {
  all = @wishes + @written_off
  served = all.filter(it => it.status == :confirmed(year) or it.status == :posted(year))
  served.sum(it => Int(it.quantity))
}

fn Model.awaited(self) -> Int {
  @wishes.filter(it => it.status is :waiting).sum(it => Int(it.quantity))
}

fn Model.latest(self) -> Count? { @counts.first_where(it => it.year == @year) }

fn Model.bulbs(self) -> Int {
  if @is_lifted and @latest() is some(count) { count.counted - @sent_in(@year) } else { @planted }
}

fn Model.was_short(self, year: Int) -> Bool {
  count = @counts.first_where(it => it.year == year) else panic("an order comes from a count")
  count.counted - @sent_in(year) < @keep
}

fn Model.can_post(self, year: Int) -> Bool {
  not @was_short(year) and not (year == @year and @bulbs() < @keep)
}

fn Model.is_overdue(self, at: Int) -> Bool {
  @wishes[at].status is :confirmed(year) and year < @year
}

fn Model.can_return(self, at: Int) -> Bool {
  @wishes[at].status == :confirmed(@year) and @is_lifted
}

fn Model.offers_to_take_back(self, at: Int) -> Bool {
  later = @wishes[at + 1..]
  @can_return(at)
    and later.all(it => it.status != :confirmed(@year))
    and (not @can_post(@year) or later.all(it => it.status != :posted(@year)))
}

fn Model.put_in_ground(edit self, bulbs: Int) {
  @planted = bulbs
  @is_lifted = false
}

// Returns whether the step is allowed.
fn Model.apply(edit self, step: Step) -> Bool {
  year = @year
  match step {
    :order(quantity) => {
      if @awaited() + quantity > 10 { return false }
      @wishes.push(Wish { quantity })
    }
    :decide(decision, pick) => return @decide(decision, pick % @wishes.size)
    :count(counted) => {
      if counted < @sent_in(year) { return false }
      if @latest() is some(first) and @bulbs() != first.counted - @sent_in(year) { return false }
      planted = @latest()?.planted else @planted
      @counts.retain(it => it.year < year)
      @counts.push(Count { year, counted, planted })
      @is_lifted = true
    }
    :undo_count => {
      planted = @latest()?.planted else return false
      if @sent_in(year) > 0 { return false }
      @counts.retain(it => it.year < year)
      @put_in_ground(planted)
    }
    :replant => {
      if not @is_lifted { return false }
      if @wishes.any(it => it.status == :confirmed(year)) and not @can_post(year) { return false }
      @put_in_ground(@bulbs())
    }
    :set_bulbs(bulbs) => {
      if @is_lifted { return bulbs == @bulbs() }
      @planted = bulbs
    }
    :set_keep(keep) => @keep = keep
    :make_offers => {
      if not @is_lifted { return false }
      for at in 0..@wishes.size {
        if @wishes[at].status is not :waiting or @wishes[at].sits_out { continue }
        if not @can_fill(at) { break }
        if not @wishes[at].has_offer() { @wishes[at].last_day = @date(days_later: 14) }
      }
    }
    :next_week => @weeks += 1
    :next_year => {
      @put_in_ground(@bulbs())
      @year += 1
      @weeks = 0
      for edit wish in @wishes { wish.sits_out = false }
    }
  }

  true
}

fn Model.decide(edit self, decision: Decision, at: Int) -> Bool {
  Wish { quantity, status, last_day, sits_out, .. } = copy @wishes[at]
  is_waiting = status is :waiting
  is_first = @wishes[..at].all(it => it.status is not :waiting or it.sits_out)
  is_ready = is_waiting and not sits_out and not @wishes[at].is_unanswered()
  is_spare = @is_lifted and @bulbs() - quantity >= @keep
  match decision {
    :take_fewer if is_waiting => @wishes[at].quantity = 1
    :cancel if is_waiting => @wishes[at].status = :canceled
    :accept if last_day is not none => @wishes[at].is_accepted = true
    :accept if @wishes[at].is_late or @can_accept_late(at) => {
      @wishes[at].sits_out = false
      @wishes[at].is_late = true
    }
    :sit_out if @wishes[at].has_offer() => {
      @wishes[at].end_offer()
      @wishes[at].sits_out = true
      @wishes[at].was_silent = false
    }
    :confirm if is_ready and is_first and is_spare => @wishes[at].status = :confirmed(@year)
    :take_back if @offers_to_take_back(at) and @awaited() + quantity <= 10 =>
      @wishes[at].status = :waiting
    :decline if is_waiting or @can_return(at) => @wishes[at].status = :declined("No.")
    :decline if @is_overdue(at) => {
      @written_off.push(Wish { quantity, status })
      @wishes[at].status = :declined("No.")
    }
    :post if status is :confirmed(year) and @can_post(year) => @wishes[at].status = :posted(year)
    else => return false
  }

  true
}

data Garden { id: Text, grower: TestClient, ann: TestClient }

// Fails if the server refuses the step.
fn Garden.apply(edit self, step: Step, model: Model) {
  saved = @grower.send(Server.varieties.details(@id))
  match step {
    :order(quantity) => _ = ask(@ann, @id, quantity)
    :decide(decision, pick) => {
      own = @ann.send(Server.orders.mine())
      @decide(decision, own[pick % own.size], model.date())
    }
    :count(counted) => dig(@grower, @id, counted)
    :undo_count => undo_dig(@grower, @id)
    :replant => plant_again(@grower, @id, seen_offers: model.wishes.count(it => it.has_offer()))
    :set_bulbs(bulbs) => @update(saved, Details { ..saved, bulbs })
    :set_keep(keep) => @update(saved, Details { ..saved, keep })
    :make_offers => _ = @grower.send(Server.offers.make(@id))
    :next_week => @skip_to("{model.date(days_later: 7)}")
    :next_year => @skip_to("{tally(@grower, @id).year + 1}-03-01")
  }
}

fn Garden.skip_to(edit self, day: Str) {
  skip_to("{day}T12:00:00Z")
  @grower = the_grower()
  @ann = signed_in("ann")
}

fn Garden.update(self, saved: Details, edited: Details) {
  _ = @grower.send(Server.varieties.update(@id, Edit.of(saved, edited)))
}

fn Garden.decide(self, decision: Decision, own: OwnOrder, today: time.Date) {
  (ticket, seen) = (own.ticket, Seen.of(own.ticket))
  choice = own.standing?.choice else Choice { ticket, last_day: today, year_if_sitting_out: none }
  match decision {
    :take_fewer => @ann.send(Server.orders.take_fewer(seen, 1))
    :cancel => @ann.send(Server.orders.cancel(seen))
    :accept => @ann.send(Server.offers.accept(seen))
    :sit_out => {
      @ann.send(Server.offers.sit_out(Seen.of(choice)))
      after = @ann.send(Server.orders.mine())[ticket.number - 1]
      expect after.standing?.likely_year == choice.year_if_sitting_out
    }
    :confirm => @grower.send(Server.handovers.confirm(seen))
    :take_back => @grower.send(Server.handovers.take_back(seen))
    :decline => @grower.send(Server.handovers.decline(seen, "No."))
    :post => post(@grower, [ticket])
  }
}

fn Garden.check_against(self, model: Model) {
  shown = @ann.send(Server.catalog.overview(@id))
  expect shown.bed.bulbs == model.bulbs() and shown.bed.is_lifted == model.is_lifted
  expect shown.bed.keep == model.keep and shown.bed.growth == 1.35
  expect shown.bed.summer == model.summer()
  expect shown.harvests.map(it => "{it.year} {it.planted else -1} {it.counted} {it.sent}")
    == model.counts.map(it => "{it.year} {it.planted} {it.counted} {model.sent_in(it.year)}")

  own = @ann.send(Server.orders.mine())
  expect own.map(it => (it.ticket.quantity, it.status))
    == model.wishes.map(it => (it.quantity, it.status))

  for place in @grower.send(Server.catalog.overview(@id)).line {
    at = place.ticket.number - 1
    (wish, standing) = (model.wishes[at], own[at].standing)
    expect place.offer == wish.offer(model.year) and standing?.offer == place.offer
    expect place.lapsed_in == wish.lapses
    expect standing?.has_lapsed == (wish.sits_out and wish.was_silent)
    expect place.likely_year == model.likely_year(at) and standing?.likely_year == place.likely_year
  }

  for packet in @grower.send(Server.parcels.list()).flat_map(parcel => parcel.packets) {
    at = packet.ticket.number - 1
    expect packet.can_take_back == model.offers_to_take_back(at)
    expect packet.can_decline == (model.can_return(at) or model.is_overdue(at))
  }
}

// Generated steps would seldom get this far by themselves.
const opening: List<Step> = [:order(3), :order(2), :count(20), :decide(:confirm, 0), :order(6)]

// Returns the grower and the model as the steps have left them.
fn play_years(steps: [Step]) -> (TestClient, Model) {
  grower = the_grower()
  var garden = Garden { id: plant(grower), grower, ann: joined("ann") }, model = Model {}
  give_address(garden.ann, "Heereweg 1, Lisse")
  for step in opening + steps {
    is_refused = garden.apply(step, model) fails e and e.kind is :invalid
    expect is_refused != model.apply(step)
    model.settle()
    garden.check_against(model)
  }

  (garden.grower, model)
}

test "the server agrees with a plain model, year after year" (steps: Steps) with scenarios {
  play(() => { _ = play_years(steps) })
}

// The two orders that are waiting get offers a week apart, and the first is then on its last day.
const offering: List<Step> = [
  :make_offers, :next_week, :count(23), :order(1), :make_offers, :next_week,
]

test "the server agrees about offers, whatever follows them" (steps: Steps) with scenarios {
  set_time_limit(2m)
  play(() => { _ = play_years(offering + steps) })
}

// The first of those lapses, and the second is on its last day.
const lapsing: List<Step> = offering + [Step.next_week]

test "the server agrees about accepting late, whatever comes before or after" (
  before: FewSteps,
  after: FewSteps,
) with scenarios {
  set_time_limit(2m)
  play(() => {
    _ = play_years(lapsing + before + [Step.decide(:accept, 1)] + after)
  })
}

test "the server agrees about accepting late when the bulbs only just suffice, or don't"
    with scenarios {
  set_time_limit(2m)
  meanwhile: List<Step> = each([], [:decide(:accept, 2), :decide(:confirm, 2)], [:next_week])
  shortage = Step.count(each(21, 22, 23))
  accepting: List<Step> = [
    :make_offers, :decide(:accept, 1), :decide(:take_fewer, 1), :decide(:accept, 1),
  ]
  play(() => { _ = play_years(lapsing + meanwhile + [shortage] + accepting) })
}

test "the server agrees about an order that's passed over, and then served" with scenarios {
  set_time_limit(2m)
  silence: Step = each(:next_week, :decide(:sit_out, 1))
  passing: List<Step> = [silence, :decide(:accept, 2), :decide(:confirm, 2)]
  delay: List<Step> = each([], [:decide(:post, 2)], [:count(20)])
  serving: List<Step> = [:next_year, :count(15), :decide(:confirm, 1), :decide(:take_back, 1)]
  play(() => { _ = play_years(offering + passing + delay + serving) })
}

test "the server agrees about an order that's overtaken, held or left too long" with scenarios {
  set_time_limit(2m)
  second = Step.decide(each(:post, :decline, :confirm), 1)
  shortage: Step = each(:count(17), :count(16), :set_keep(16))
  delay: List<Step> = each([], [:replant], [:next_year], [:next_year, :count(13)])
  endings: List<Step> = [:decide(:take_back, 0), :decide(:decline, 0)]
  play(() => {
    _ = play_years([Step.decide(:confirm, 1), second, shortage] + delay + endings)
  })
}

test "the server agrees about posting, however the number to keep has been reached" with scenarios {
  set_time_limit(2m)
  harvest: List<Step> = each([:count(14)], [:count(15)], [:replant, :set_keep(18)])
  later: List<Step> = each(
    [:replant, :set_bulbs(11)],
    [:replant, :set_bulbs(30)],
    [:next_year, :set_bulbs(30)],
    [:next_year, :count(11)],
    [:next_year, :count(30)],
  )
  endings: List<Step> = [:decide(:post, 0), :set_keep(11), :decide(:post, 0)]
  play(() => { _ = play_years(harvest + later + endings) })
}

// This begins with a correction, which often leaves the confirmed order without its bulbs.
test "the packing list offers just the bulbs that may be posted" (corrected: Few, steps: Steps)
    with scenarios, test_tabs {
  play(() => {
    (grower, model) = play_years([Step.count(corrected)] + steps)
    held = model.wishes.count(it => it.status is :confirmed(year) and not model.can_post(year))
    short = model.wishes.count(it => it.status is :confirmed(year) and model.was_short(year))
    free = model.wishes.filter(it => it.status is :confirmed(year) and model.can_post(year))
    total = free.sum(it => Int(it.quantity)).with_noun("bulb", "bulbs")

    tab = grower.open_tab("/parcels")
    expect tab.count(css(".held")) == held
    expect tab.texts(css(".held")).count(it => it.contains("harvest was short")) == short
    expect tab.is_visible("Mark as posted to ann") == not free.is_empty()
    expect free.is_empty() or tab.is_visible("{total} in all")
  })
}
