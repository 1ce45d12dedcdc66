// What the scenes share: a grower and her varieties, the requests that people make, the passing of
// the years, a shed with four orders in it, and the mail.
import calls { Edit, Seen }
import time
import server/scenarios { Checkpoint, TestClient, move_clock, wait }
import ../share/bed { Bulbs, Growth }
import ../share/forecast { Quantity }
import ../share/tulip { Profile }
import ./account { Contact, joined, signed_in }
import ./catalog
import ./digging { Tally }
import ./handovers
import ./offers
import ./orders { Choice, Ticket }
import ./parcels
import ./varieties { Details }

pub fn the_grower() -> TestClient { signed_in("grower") }

// Unless a scene says otherwise, the ten bulbs become 13 in 2027, and those become 17 in 2028.
pub fn plant(
  grower: TestClient,
  name: Str = "Absalon",
  bulbs: Bulbs = 10,
  keep: Bulbs = 12,
  growth: Growth = 1.35,
  is_lifted: Bool = false,
) -> Text {
  listed = Details { profile: Profile { name }, bulbs, keep, growth }
  grower.send(Server.varieties.add(listed, if is_lifted { :lifted } else { :planted }))
}

// Places an order from a screen that's up to date.
pub fn ask(collector: TestClient, variety_id: Str, quantity: Quantity) -> Ticket {
  waiting = collector.send(Server.orders.mine())
    .filter(own => own.variety_id == variety_id and own.status is :waiting)
    .sum(own => Int(own.ticket.quantity))
  collector.send(Server.orders.place(variety_id, Seen.of(waiting), quantity)).ticket
}

// Each of a collector's orders in a few words, as in "3 at 1 in 2028" or "3 canceled".
pub fn outlook(collector: TestClient) -> List<Text> {
  collector.send(Server.orders.mine()).map(own => {
    quantity = own.ticket.quantity
    standing = own.standing else return Text("{quantity} {own.status.name}")
    "{quantity} at {standing.place} in {standing.likely_year.map(year => Text("{year}")) else "no year"}"
  })
}

pub fn tally(grower: TestClient, variety_id: Str) -> Tally {
  tallies = grower.send(Server.digging.season()).plots.map(plot => plot.tally)
  tallies.first_where(it => it.variety_id == variety_id) else panic("that isn't listed")
}

pub fn dig(grower: TestClient, variety_id: Str, counted: Bulbs) {
  grower.send(Server.digging.count(Seen.of(tally(grower, variety_id)), counted))
}

pub fn undo_dig(grower: TestClient, variety_id: Str) {
  grower.send(Server.digging.undo_count(Seen.of(tally(grower, variety_id))))
}

// `seen_offers` is how many offers she was told would go.
pub fn plant_again(grower: TestClient, variety_id: Str, seen_offers: Int = 0) {
  grower.send(Server.digging.replant(Seen.of(tally(grower, variety_id)), seen_offers))
}

pub fn set_bulbs(grower: TestClient, variety_id: Str, bulbs: Bulbs) {
  saved = grower.send(Server.varieties.details(variety_id))
  _ = grower.send(Server.varieties.update(variety_id, Edit.of(saved, Details { ..saved, bulbs })))
}

pub fn set_keep(grower: TestClient, variety_id: Str, keep: Bulbs) {
  saved = grower.send(Server.varieties.details(variety_id))
  _ = grower.send(Server.varieties.update(variety_id, Edit.of(saved, Details { ..saved, keep })))
}

pub fn serve(grower: TestClient, tickets: List<Ticket>) {
  for ticket in tickets { grower.send(Server.handovers.confirm(Seen.of(ticket))) }
}

pub fn post(grower: TestClient, tickets: List<Ticket>) {
  grower.send(Server.parcels.mark_posted(Seen.of(tickets)))
}

// An order as the packing list shows it, once it has been confirmed.
pub fn packed(ticket: Ticket) -> Seen<Ticket> { Seen.of(Ticket { ..ticket, is_confirmed: true }) }

pub fn give_address(collector: TestClient, address: Str) {
  saved = collector.send(Server.account.contact())
  _ = collector.send(Server.account.update_contact(Edit.of(saved, Contact { ..saved, address })))
}

// After more than a month, everyone has to sign in again.
pub fn skip_to(moment: Str) {
  move_clock((time.parse(moment) else panic("that isn't a time")) - Clock.now())
}

// Ann and then Bo join, give their addresses, and order 5 and 3 of this variety.
pub fn two_orders_for(variety_id: Str) -> (Ticket, Ticket) {
  (first, second) = (joined("ann"), joined("bo"))
  give_address(first, "Heereweg 1, Lisse")
  give_address(second, "Heereweg 2, Lisse")
  (ask(first, variety_id, 5), ask(second, variety_id, 3))
}

// ## The shed, where most scenes about offers begin

const names: List<Text> = ["ann", "bo", "cy", "di"]

// Absalon has 12 to keep and a count of 21. Ann, Bo, Cy and Di have ordered 5, 3, 2 and 4.
pub data Shed { id: Text, grower: TestClient, people: List<TestClient>, tickets: List<Ticket> }

pub fn Shed.new(day: Str = "2027-07-01") -> Shed {
  skip_to("{day}T12:00:00Z")
  (grower, people) = (the_grower(), names.map(name => joined(name)))
  (id, sizes) = (plant(grower), [5, 3, 2, 4])
  for i, collector in people { give_address(collector, "Heereweg {i + 1}, Lisse") }
  tickets = List.filled_by(4, i => ask(people[i], id, sizes[i]))
  dig(grower, id, 21)
  Shed { id, grower, people, tickets }
}

// Their positions in `people` and `tickets`.
pub const ann = 0
pub const bo = 1
pub const cy = 2
pub const di = 3

pub fn Shed.skip_to(edit self, moment: Str) {
  wait(10s)
  skip_to(moment)
  @grower = the_grower()
  @people = names.map(name => signed_in(name))
}

pub fn Shed.make_offers(self) -> ignorable Int { @grower.send(Server.offers.make(@id)) }

pub fn Shed.bulbs(self) -> Int { tally(@grower, @id).bed.bulbs }

pub fn Shed.accept(self, who: Int) {
  @people[who].send(Server.offers.accept(Seen.of(@tickets[who])))
}

pub fn Shed.choice(self, who: Int) -> Choice {
  @people[who].send(Server.orders.mine())[0].standing?.choice else panic("there's no offer")
}

pub fn Shed.sit_out(self, who: Int) {
  @people[who].send(Server.offers.sit_out(Seen.of(@choice(who))))
}

pub fn Shed.confirm(self, who: Int) { serve(@grower, [@tickets[who]]) }

pub fn Shed.set_keep(self, keep: Int) { set_keep(@grower, @id, keep) }

pub fn Shed.replant(self, seen_offers: Int) { plant_again(@grower, @id, seen_offers: seen_offers) }

pub fn Shed.years(self) -> List<Int> {
  @grower.send(Server.catalog.overview(@id)).line.map(place => place.likely_year else 0)
}

// The offers in the line as this person sees them, such as "open 2027-07-15" or "-".
pub fn Shed.offers_seen_by(self, viewer: TestClient) -> List<Text> {
  viewer.send(Server.catalog.overview(@id)).line.map(place => {
    offer = match place.offer {
      :not_made => Text("-")
      :open(day) => "open {day}"
      :accepted(day) => "accepted {day}"
      :accepted_late(_) => "accepted late"
      :sat_out(year) => "sits out {year}"
    }

    ([offer] + place.lapsed_in.map(year => Text("lapsed {year}"))).join(", ")
  })
}

pub fn Shed.offers(self) -> List<Text> { @offers_seen_by(@grower) }

// Ann and Bo were offered their bulbs on 1 July. It's now the 20th, and Ann has said nothing.
pub fn after_the_lapse(has_bo_accepted: Bool = true) -> Shed {
  var shed = Shed()
  shed.make_offers()
  if has_bo_accepted { shed.accept(bo) }
  shed.skip_to("2027-07-20T12:00:00Z")
  shed
}

// Why an order can't be confirmed yet, and why one can't be accepted late.
pub const not_its_turn = "An earlier order is still waiting, and has to be served first."
pub const no_longer_spare = "There are no longer enough bulbs to spare. Your order keeps its place."

// ## Mail

// The first line of each mail that someone has been sent.
pub fn first_lines(since: Checkpoint, name: Str) -> List<Text> {
  since.outgoing_calls("MAIL {name}@example.com").map(sent => Text(sent.body.lines()[0]))
}

// How many mails Ann, Bo, Cy and Di have each had.
pub fn mail_counts(since: Checkpoint) -> List<Int> {
  wait(10s)
  names.map(name => Int(first_lines(since, name).size))
}
