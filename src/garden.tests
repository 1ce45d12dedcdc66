// What the scenes share: a grower, her varieties and the passing of the years.
import calls { Edit, Seen }
import time
import server/scenarios { TestClient, move_clock }
import ../share/bed { Bulbs, Growth }
import ../share/forecast { Quantity }
import ../share/tulip { Profile }
import ./account { Contact, signed_in }
import ./digging { Tally }
import ./handovers
import ./orders { Ticket }
import ./parcels
import ./varieties { Details }

pub fn the_grower() -> TestClient { signed_in("grower") }

// Unless a scene says otherwise, the ten bulbs become 13 in 2027, and those become 17 in 2028.
pub fn plant(
  grower: TestClient,
  name: Str = "Absalon",
  bulbs: Bulbs = 10,
  keep: Bulbs = 12,
  growth: Growth = 1.35,
  is_lifted: Bool = false,
) -> Text {
  listed = Details { profile: Profile { name }, bulbs, keep, growth }
  grower.send(Server.varieties.add(listed, if is_lifted { :lifted } else { :planted }))
}

// Places an order from a screen that's up to date.
pub fn ask(collector: TestClient, variety_id: Str, quantity: Quantity) -> Ticket {
  waiting = collector.send(Server.orders.mine())
    .filter(own => own.variety_id == variety_id and own.status is :waiting)
    .sum(own => Int(own.ticket.quantity))
  collector.send(Server.orders.place(variety_id, Seen.of(waiting), quantity)).ticket
}

// Each of a collector's orders in a few words, as in "3 at 1 in 2028" or "3 canceled".
pub fn outlook(collector: TestClient) -> List<Text> {
  collector.send(Server.orders.mine()).map(own => {
    quantity = own.ticket.quantity
    standing = own.standing else return Text("{quantity} {own.status.name}")
    "{quantity} at {standing.place} in {standing.likely_year.map(year => Text("{year}")) else "no year"}"
  })
}

pub fn tally(grower: TestClient, variety_id: Str) -> Tally {
  tallies = grower.send(Server.digging.season()).plots.map(plot => plot.tally)
  tallies.first_where(it => it.variety_id == variety_id) else panic("that isn't listed")
}

pub fn dig(grower: TestClient, variety_id: Str, counted: Bulbs) {
  grower.send(Server.digging.count(Seen.of(tally(grower, variety_id)), counted))
}

pub fn undo_dig(grower: TestClient, variety_id: Str) {
  grower.send(Server.digging.undo_count(Seen.of(tally(grower, variety_id))))
}

// `seen_offers` is how many offers she was told would go.
pub fn plant_again(grower: TestClient, variety_id: Str, seen_offers: Int = 0) {
  grower.send(Server.digging.replant(Seen.of(tally(grower, variety_id)), seen_offers))
}

pub fn set_bulbs(grower: TestClient, variety_id: Str, bulbs: Bulbs) {
  saved = grower.send(Server.varieties.details(variety_id))
  _ = grower.send(Server.varieties.update(variety_id, Edit.of(saved, Details { ..saved, bulbs })))
}

pub fn set_keep(grower: TestClient, variety_id: Str, keep: Bulbs) {
  saved = grower.send(Server.varieties.details(variety_id))
  _ = grower.send(Server.varieties.update(variety_id, Edit.of(saved, Details { ..saved, keep })))
}

pub fn serve(grower: TestClient, tickets: List<Ticket>) {
  for ticket in tickets { grower.send(Server.handovers.confirm(Seen.of(ticket))) }
}

pub fn post(grower: TestClient, tickets: List<Ticket>) {
  grower.send(Server.parcels.mark_posted(Seen.of(tickets)))
}

// An order as the packing list shows it, once it has been confirmed.
pub fn packed(ticket: Ticket) -> Seen<Ticket> { Seen.of(Ticket { ..ticket, is_confirmed: true }) }

pub fn give_address(collector: TestClient, address: Str) {
  saved = collector.send(Server.account.contact())
  _ = collector.send(Server.account.update_contact(Edit.of(saved, Contact { ..saved, address })))
}

// After more than a month, everyone has to sign in again.
pub fn skip_to(moment: Str) {
  move_clock((time.parse(moment) else panic("that isn't a time")) - Clock.now())
}
