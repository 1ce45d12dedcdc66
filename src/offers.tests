// The ticket's cases, and the rest of what the server does about offers.
import calls { Seen }
import server/scenarios { Checkpoint, TestClient, checkpoint, kill, set_peer, start, wait }
import ./account { joined, signed_in }
import ./catalog
import ./digging
import ./garden { ask, dig, give_address, plant, serve, skip_to, tally, the_grower }
import ./main { play }
import ./order_mail { first_lines }
import ./orders { Ticket }
import ./handovers

with scenarios

const names: List<Text> = ["ann", "bo", "cy", "di"]

// Absalon has 12 to keep and a count of 21. Ann, Bo, Cy and Di have ordered 5, 3, 2 and 4.
pub data Shed { id: Text, grower: TestClient, people: List<TestClient>, tickets: List<Ticket> }

pub fn Shed.new(day: Str = "2027-07-01") -> Shed {
  skip_to("{day}T12:00:00Z")
  (grower, people) = (the_grower(), names.map(name => joined(name)))
  (id, sizes) = (plant(grower), [5, 3, 2, 4])
  for i, collector in people { give_address(collector, "Heereweg {i + 1}, Lisse") }
  tickets = List.filled_by(4, i => ask(people[i], id, sizes[i]))
  dig(grower, id, 21)
  Shed { id, grower, people, tickets }
}

pub const ann = 0
pub const bo = 1
pub const cy = 2
pub const di = 3

pub fn Shed.skip_to(edit self, moment: Str) {
  wait(10s)
  skip_to(moment)
  @grower = the_grower()
  @people = names.map(name => signed_in(name))
}

pub fn Shed.make_offers(self) -> ignorable Int { @grower.send(Server.offers.make(@id)) }

pub fn Shed.bulbs(self) -> Int { tally(@grower, @id).bed.bulbs }

fn Shed.confirm(self, who: Int) { serve(@grower, [@tickets[who]]) }

fn Shed.years(self) -> List<Int> {
  @grower.send(Server.catalog.overview(@id)).line.map(place => place.likely_year else 0)
}

// The offers in the line as this person sees them, such as "open 2027-07-15" or "-".
fn Shed.offers_seen_by(self, viewer: TestClient) -> List<Text> {
  viewer.send(Server.catalog.overview(@id)).line.map(place => {
    offer = match place.offer {
      :not_made => Text("-")
      :open(day) => "open {day}"
      :accepted(day) => "accepted {day}"
      :sat_out(year) => "sits out {year}"
    }

    ([offer] + place.lapsed_in.map(year => Text("lapsed {year}"))).join(", ")
  })
}

pub fn Shed.offers(self) -> List<Text> { @offers_seen_by(@grower) }

// How many mails each of them has had.
fn mail_counts(since: Checkpoint) -> List<Int> {
  wait(10s)
  names.map(name => Int(first_lines(since, name).size))
}

const unanswered = "Its collector hasn't answered your offer yet."
const held_up = "An earlier order is still waiting, and has to be served first."

test "offers go as far as the spare bulbs, take none off the count, and are mailed once" {
  play(() => {
    (shed, since) = (Shed(), checkpoint())
    expect shed.years() == [2027, 2027, 2028, 2029]
    expect shed.make_offers() == 2
    expect shed.offers() == ["open 2027-07-15", "open 2027-07-15", "-", "-"]
    expect shed.bulbs() == 21 and shed.years() == [2027, 2027, 2028, 2029]
    expect shed.make_offers() == 0
    expect mail_counts(since) == [1, 1, 0, 0]
    expect first_lines(since, "bo") == [
      "Your order for 3 bulbs of Absalon can be filled this summer. Do you still want it? The last day to answer is 15 July 2027, until midnight in the Netherlands.",
    ]

    expect shed.confirm(ann) fails e and e.message == unanswered
    expect shed.offers_seen_by(shed.people[cy]) == ["-", "-", "-", "-"]
  })
}

test "offers stop at the first order that doesn't fit, though a later one would" {
  play(() => {
    shed = Shed()
    dig(shed.grower, shed.id, 19)
    expect shed.make_offers() == 1
    expect shed.offers() == ["open 2027-07-15", "-", "-", "-"]
  })
}

test "only a grower makes offers, and only from this year's lifted bulbs" {
  play(() => {
    var shed = Shed()
    expect shed.people[ann].send(Server.offers.make(shed.id)) fails e and e.kind is :forbidden
    if each(true, false) {
      shed.grower.send(Server.digging.replant(Seen.of(tally(shed.grower, shed.id))))
    } else {
      shed.skip_to("2027-12-31T23:01:00Z")
    }

    expect shed.make_offers() fails e and e.message.contains("enter the count first")
  })
}

test "canceling or declining an order ends its offer, and frees the bulbs for the next" {
  play(() => {
    shed = Shed()
    shed.make_offers()
    shed.people[ann].send(Server.orders.cancel(Seen.of(shed.tickets[ann])))
    shed.grower.send(Server.handovers.decline(Seen.of(shed.tickets[bo]), "No."))
    expect shed.offers() == ["-", "-"] and shed.make_offers() == 2
  })
}

test "an offer's mail outlasts a long outage, and isn't sent once the offer has lapsed" {
  (day, counts) = each(("07-10", [1, 1, 0, 0]), ("07-16", [0, 0, 0, 0]))
  play(() => {
    var shed = Shed()
    set_peer("smtp", :down)
    shed.make_offers()
    shed.skip_to("2027-{day}T12:00:00Z")
    wait(30m)
    since = checkpoint()
    set_peer("smtp", :ok)
    wait(30m)
    expect mail_counts(since) == counts
  })
}
