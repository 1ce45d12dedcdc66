// Runs one variety through generated years, on the server and on a plain model of NOTES.md. They
// have to accept the same steps, and show the same bed, harvests and orders after each.
import calls { Edit, Seen }
import test_tabs { css }
import server/scenarios { TestClient }
import ../share/forecast { Quantity }
import ./account { joined, signed_in }
import ./catalog
import ./digging
import ./garden { ask, dig, plant, skip_to, tally, the_grower }
import ./handovers
import ./main { play }
import ./order { Status }
import ./orders { Ticket }
import ./parcels
import ./varieties { Details }

type Few = Int where 0 <= it <= 30
type Pick = Int where 0 <= it <= 5
type Decision = take_fewer | cancel | confirm | take_back | decline | post

type Step =
  | order(Quantity)
  | decide(Decision, Pick)
  | count(Few)
  | undo_count
  | replant
  | set_bulbs(Few)
  | set_keep(Few)
  | next_year

type Steps = List<Step> where it.size <= 25

data Wish { quantity: Quantity, status: Status = :waiting }
data Count { year: Int, counted: Int, planted: Int }

// This saves no totals. What has gone is always added up from the orders. `written_off` has those
// that were declined in a later year, as they were before that.
data Model {
  year: Int = 2027,
  keep: Int = 12,
  planted: Int = 10,
  is_lifted: Bool = false,
  counts: List<Count> = [],
  wishes: List<Wish> = [],
  written_off: List<Wish> = [],
}

fn Model.sent_in(self, year: Int) -> Int {
  all = @wishes + @written_off
  served = all.filter(it => it.status == :confirmed(year) or it.status == :posted(year))
  served.sum(it => Int(it.quantity))
}

fn Model.awaited(self) -> Int {
  @wishes.filter(it => it.status is :waiting).sum(it => Int(it.quantity))
}

fn Model.latest(self) -> Count? { @counts.first_where(it => it.year == @year) }

fn Model.bulbs(self) -> Int {
  if @is_lifted and @latest() is some(count) { count.counted - @sent_in(@year) } else { @planted }
}

fn Model.can_post(self, year: Int) -> Bool {
  count = @counts.first_where(it => it.year == year) else panic("an order comes from a count")
  @bulbs() >= @keep or (year < @year and count.counted - @sent_in(year) >= @keep)
}

fn Model.is_overdue(self, at: Int) -> Bool {
  @wishes[at].status is :confirmed(year) and year < @year
}

fn Model.can_return(self, at: Int) -> Bool {
  @wishes[at].status == :confirmed(@year) and @is_lifted
}

fn Model.offers_to_take_back(self, at: Int) -> Bool {
  later = @wishes[at + 1..]
  @can_return(at)
    and later.all(it => it.status is not :confirmed(_))
    and (not @can_post(@year) or later.all(it => it.status is not :posted(_)))
}

fn Model.put_in_ground(edit self, bulbs: Int) {
  @planted = bulbs
  @is_lifted = false
}

// Returns whether the step is allowed.
fn Model.apply(edit self, step: Step) -> Bool {
  year = @year
  match step {
    :order(quantity) => {
      if @awaited() + quantity > 10 { return false }
      @wishes.push(Wish { quantity })
    }
    :decide(decision, pick) => return @decide(decision, pick % @wishes.size)
    :count(counted) => {
      if counted < @sent_in(year) { return false }
      if @latest() is some(first) and @bulbs() != first.counted - @sent_in(year) { return false }
      planted = @latest()?.planted else @planted
      @counts.retain(it => it.year < year)
      @counts.push(Count { year, counted, planted })
      @is_lifted = true
    }
    :undo_count => {
      planted = @latest()?.planted else return false
      if @sent_in(year) > 0 { return false }
      @counts.retain(it => it.year < year)
      @put_in_ground(planted)
    }
    :replant => {
      if not @is_lifted { return false }
      @put_in_ground(@bulbs())
    }
    :set_bulbs(bulbs) => {
      if @is_lifted { return bulbs == @bulbs() }
      @planted = bulbs
    }
    :set_keep(keep) => @keep = keep
    :next_year => {
      @put_in_ground(@bulbs())
      @year += 1
    }
  }

  true
}

fn Model.decide(edit self, decision: Decision, at: Int) -> Bool {
  Wish { quantity, status } = copy @wishes[at]
  is_waiting = status is :waiting
  is_first = @wishes[..at].all(it => it.status is not :waiting)
  is_spare = @is_lifted and @bulbs() - quantity >= @keep
  match decision {
    :take_fewer if is_waiting => @wishes[at].quantity = 1
    :cancel if is_waiting => @wishes[at].status = :canceled
    :confirm if is_waiting and is_first and is_spare => @wishes[at].status = :confirmed(@year)
    :take_back if @offers_to_take_back(at) and @awaited() + quantity <= 10 =>
      @wishes[at].status = :waiting
    :decline if is_waiting or @can_return(at) => @wishes[at].status = :declined("No.")
    :decline if @is_overdue(at) => {
      @written_off.push(Wish { quantity, status })
      @wishes[at].status = :declined("No.")
    }
    :post if status is :confirmed(year) and @can_post(year) => @wishes[at].status = :posted(year)
    else => return false
  }

  true
}

data Garden { id: Text, grower: TestClient, ann: TestClient }

// Fails if the server refuses the step.
fn Garden.apply(edit self, step: Step) {
  seen = tally(@grower, @id)
  saved = @grower.send(Server.varieties.details(@id))
  match step {
    :order(quantity) => _ = ask(@ann, @id, quantity)
    :decide(decision, pick) => {
      own = @ann.send(Server.orders.mine())
      @decide(decision, own[pick % own.size].ticket)
    }
    :count(counted) => dig(@grower, @id, counted)
    :undo_count => @grower.send(Server.digging.undo_count(Seen.of(seen)))
    :replant => @grower.send(Server.digging.replant(Seen.of(seen)))
    :set_bulbs(bulbs) => @update(saved, Details { ..saved, bulbs })
    :set_keep(keep) => @update(saved, Details { ..saved, keep })
    :next_year => {
      skip_to("{seen.year + 1}-03-01T12:00:00Z")
      @grower = the_grower()
      @ann = signed_in("ann")
    }
  }
}

fn Garden.update(self, saved: Details, edited: Details) {
  _ = @grower.send(Server.varieties.update(@id, Edit.of(saved, edited)))
}

fn Garden.decide(self, decision: Decision, ticket: Ticket) {
  seen = Seen.of(ticket)
  match decision {
    :take_fewer => @ann.send(Server.orders.take_fewer(seen, 1))
    :cancel => @ann.send(Server.orders.cancel(seen))
    :confirm => @grower.send(Server.handovers.confirm(seen))
    :take_back => @grower.send(Server.handovers.take_back(seen))
    :decline => @grower.send(Server.handovers.decline(seen, "No."))
    :post => @grower.send(Server.parcels.mark_posted(Seen<List<Ticket>>.of([ticket])))
  }
}

fn Garden.check_against(self, model: Model) {
  shown = @ann.send(Server.catalog.overview(@id))
  expect shown.bed.bulbs == model.bulbs() and shown.bed.is_lifted == model.is_lifted
  expect shown.bed.keep == model.keep and shown.bed.growth == 1.35
  is_replanted = not model.is_lifted and model.latest() is not none
  expect shown.bed.summer == model.year + (if is_replanted { 1 } else { 0 })
  expect shown.harvests.map(it => "{it.year} {it.planted else -1} {it.counted} {it.sent}")
    == model.counts.map(it => "{it.year} {it.planted} {it.counted} {model.sent_in(it.year)}")

  own = @ann.send(Server.orders.mine())
  expect own.map(it => Wish { quantity: it.ticket.quantity, status: it.status }) == model.wishes

  for packet in @grower.send(Server.parcels.list()).flat_map(parcel => parcel.packets) {
    at = packet.ticket.number - 1
    expect packet.can_take_back == model.offers_to_take_back(at)
    expect packet.can_decline == (model.can_return(at) or model.is_overdue(at))
  }
}

// Generated steps would seldom get this far by themselves.
const opening: List<Step> = [:order(3), :order(2), :count(20), :decide(:confirm, 0), :order(6)]

// Returns the grower and the model as the steps have left them.
fn play_years(steps: [Step]) -> (TestClient, Model) {
  grower = the_grower()
  var garden = Garden { id: plant(grower), grower, ann: joined("ann") }, model = Model {}
  for step in opening + steps {
    is_refused = garden.apply(step) fails e and e.kind is :invalid
    expect is_refused != model.apply(step)
    garden.check_against(model)
  }

  (garden.grower, model)
}

test "the server agrees with a plain model, year after year" (steps: Steps) with scenarios {
  play(() => { _ = play_years(steps) })
}

test "the server agrees about an order that's overtaken, held or left too long" with scenarios {
  set_time_limit(2m)
  second = Step.decide(each(:post, :decline, :confirm), 1)
  shortage: Step = each(:count(17), :count(16), :set_keep(16))
  delay: List<Step> = each([], [:replant], [:next_year], [:next_year, :count(13)])
  endings: List<Step> = [:decide(:take_back, 0), :decide(:decline, 0)]
  play(() => {
    _ = play_years([Step.decide(:confirm, 1), second, shortage] + delay + endings)
  })
}

// This begins with a correction, which often leaves the confirmed order without its bulbs.
test "the packing list offers just the bulbs that may be posted" (corrected: Few, steps: Steps)
    with scenarios, test_tabs {
  play(() => {
    (grower, model) = play_years([Step.count(corrected)] + steps)
    held = model.wishes.count(it => it.status is :confirmed(year) and not model.can_post(year))
    free = model.wishes.filter(it => it.status is :confirmed(year) and model.can_post(year))
    total = free.sum(it => Int(it.quantity)).with_noun("bulb", "bulbs")

    tab = grower.open_tab("/parcels")
    expect tab.count(css(".held")) == held
    expect tab.is_visible("Mark as posted to ann") == not free.is_empty()
    expect free.is_empty() or tab.is_visible("{total} in all")
  })
}
