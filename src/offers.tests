// What the server does about offers: making, answering and withdrawing them, and their lapses.
// Accepting one that has lapsed is in accepting_late.tests, and delayed mail in order_mail.tests.
import tasks
import server/scenarios { checkpoint, kill, start, wait }
import ./catalog
import ./digging
import ./garden {
  Shed, ann, ask, bo, cy, di, dig, first_lines, give_address, mail_counts, no_longer_spare,
  not_its_turn, outlook, packed, post, serve, tally, undo_dig,
}
import ./main { play }
import ./parcels
import ./handovers

with scenarios

const unanswered = "Its collector hasn't answered your offer yet."

// ## Making offers

test "offers go as far as the spare bulbs, take none off the count, and are mailed once" {
  play(() => {
    (shed, since) = (Shed(), checkpoint())
    expect shed.years() == [2027, 2027, 2028, 2029]
    expect shed.make_offers() == 2
    expect shed.offers() == ["open 2027-07-15", "open 2027-07-15", "-", "-"]
    expect shed.bulbs() == 21 and shed.years() == [2027, 2027, 2028, 2029]
    expect shed.make_offers() == 0
    expect mail_counts(since) == [1, 1, 0, 0]
    expect first_lines(since, "bo") == [
      "Your order for 3 bulbs of Absalon can be filled this summer. Do you still want it? The last day to answer is 15 July 2027, until midnight in the Netherlands.",
    ]

    expect shed.confirm(ann) fails e and e.message == unanswered
    expect shed.offers_seen_by(shed.people[cy]) == ["-", "-", "-", "-"]
  })
}

test "offers stop at the first order that doesn't fit, though a later one would" {
  play(() => {
    shed = Shed()
    dig(shed.grower, shed.id, 19)
    expect shed.make_offers() == 1
    expect shed.offers() == ["open 2027-07-15", "-", "-", "-"]
  })
}

test "only a grower makes offers, and only from this year's lifted bulbs" {
  play(() => {
    var shed = Shed()
    expect shed.people[ann].send(Server.offers.make(shed.id)) fails e and e.kind is :forbidden
    if each(true, false) { shed.replant(0) } else { shed.skip_to("2027-12-31T23:01:00Z") }

    expect shed.make_offers() fails e and e.message.contains("enter the count first")
  })
}

test "canceling or declining an order ends its offer, and frees the bulbs for the next" {
  play(() => {
    shed = Shed()
    shed.make_offers()
    shed.people[ann].send(Server.orders.cancel(Seen.of(shed.tickets[ann])))
    shed.grower.send(Server.handovers.decline(Seen.of(shed.tickets[bo]), "No."))
    expect shed.offers() == ["-", "-"] and shed.make_offers() == 2
  })
}

// ## Answers and lapses

test "an unanswered offer holds up the line, and accepted ones are confirmed in sequence" {
  play(() => {
    shed = Shed()
    shed.make_offers()
    shed.accept(bo)
    expect shed.confirm(ann) fails e and e.message == unanswered
    expect shed.confirm(bo) fails e and e.message == not_its_turn
    shed.accept(ann)
    expect shed.confirm(bo) fails e and e.message == not_its_turn
    serve(shed.grower, shed.tickets[..2])
    expect shed.bulbs() == 13
  })
}

// Ann sits out, and the others' bulbs are posted.
fn pass_ann_over(edit shed: Shed) {
  shed.make_offers()
  expect shed.choice(ann).year_if_sitting_out == 2029
  shed.sit_out(ann)
  expect outlook(shed.people[ann]) == ["5 at 1 in 2029"]
  expect shed.years() == [2029, 2027, 2027, 2027]
  expect shed.people[bo].send(Server.catalog.list())[0].soonest_year == 2029

  shed.skip_to("2027-07-05T12:00:00Z")
  expect shed.make_offers() == 2
  expect shed.offers() == ["sits out 2027", "open 2027-07-15", "open 2027-07-19", "open 2027-07-19"]
  expect shed.accept(ann) fails e and e.message == orders.sitting_out
  expect shed.confirm(ann) fails e and e.message == orders.sitting_out
  for who in [bo, cy, di] { shed.accept(who) }
  serve(shed.grower, shed.tickets[1..])
  post(shed.grower, shed.tickets[1..])
  expect shed.bulbs() == 12
}

test "an order that sits out keeps its place, and the later ones go first" {
  play(() => {
    var shed = Shed()
    pass_ann_over(edit shed)
    placed = shed.people[bo].send(Server.orders.place(shed.id, Seen.of(0), 1))
    expect placed.first_estimate == 2029 and shed.years() == [2029, 2029]
  })
}

test "an order that sat out is served next summer, and can be taken back past last year's" {
  play(() => {
    var shed = Shed()
    pass_ann_over(edit shed)
    shed.skip_to("2028-07-01T12:00:00Z")
    dig(shed.grower, shed.id, 17)
    expect shed.make_offers() == 1 and shed.offers() == ["open 2028-07-15"]
    shed.accept(ann)
    shed.confirm(ann)
    expect shed.bulbs() == 12
    expect shed.grower.send(Server.parcels.list())[0].packets[0].can_take_back
    shed.grower.send(Server.handovers.take_back(packed(shed.tickets[ann])))
    expect shed.bulbs() == 17 and shed.offers() == ["-"]
    expect outlook(shed.people[ann]) == ["5 at 1 in 2028"]
  })
}

test "an unanswered offer lapses at Dutch midnight, without mail, and an accepted one doesn't" {
  play(() => {
    var shed = Shed()
    shed.make_offers()
    shed.accept(bo)
    shed.skip_to("2027-07-15T21:59:00Z")
    since = checkpoint()
    expect shed.offers()[ann] == "open 2027-07-15"
    expect shed.confirm(bo) fails e and e.message == not_its_turn

    shed.skip_to("2027-07-15T22:01:00Z")
    if each(false, true) {
      kill()
      start([])
    }

    expect shed.confirm(ann) fails e and e.message == orders.sitting_out
    expect outlook(shed.people[ann]) == ["5 at 1 in 2029"]
    expect shed.offers() == ["sits out 2027, lapsed 2027", "accepted 2027-07-15", "-", "-"]
    expect shed.offers_seen_by(shed.people[bo]) == ["sits out 2027", "-", "-", "-"]
    expect mail_counts(since) == [0, 0, 0, 0]
    serve(shed.grower, shed.tickets[bo..di])
    expect shed.bulbs() == 16
  })
}

test "setting the clock back doesn't reopen an offer that has been passed over" {
  play(() => {
    var shed = Shed()
    shed.make_offers()
    shed.accept(bo)
    shed.skip_to("2027-07-15T22:01:00Z")
    passing = each(1, 2, 3)
    match passing {
      1 => shed.confirm(bo)
      2 => shed.make_offers()
      else => shed.set_keep(18)
    }

    shed.skip_to("2027-07-15T21:59:00Z")
    expect shed.offers()[ann] == "sits out 2027, lapsed 2027"

    // It can only be accepted late, and only the first way has left her bulbs to spare.
    if passing == 1 {
      shed.accept(ann)
      expect shed.offers()[ann] == "accepted late, lapsed 2027"
    } else {
      expect shed.accept(ann) fails e and e.message == no_longer_spare
    }
  })
}

test "only its collector answers an offer, and taking fewer shrinks it" {
  play(() => {
    shed = Shed()
    shed.make_offers()
    anns = shed.choice(ann)
    cys = Choice { ..anns, ticket: shed.tickets[cy] }
    expect shed.people[cy].send(Server.offers.sit_out(Seen.of(cys))) fails e
      and e.message == "That order has no offer."
    for other in [copy shed.people[bo], copy shed.grower] {
      expect other.send(Server.offers.accept(Seen.of(anns.ticket))) fails e and e.kind is :not_found
      expect other.send(Server.offers.sit_out(Seen.of(anns))) fails e and e.kind is :not_found
    }

    give_address(shed.people[bo], "")
    expect shed.accept(bo) fails e and e.message == "Add your postal address first."
    shed.accept(ann)
    shed.people[ann].send(Server.orders.take_fewer(Seen.of(anns.ticket), 3))
    expect ask(shed.people[ann], shed.id, 8) fails e and e.message.contains("already waiting for 3")
    expect shed.make_offers() == 1
    expect shed.offers() == ["accepted 2027-07-15", "open 2027-07-15", "open 2027-07-15", "-"]
    expect outlook(shed.people[di]) == ["4 at 4 in 2028"]
  })
}

test "a collector who has accepted may sit out until the order is confirmed" {
  play(() => {
    var shed = Shed()
    shed.make_offers()
    for who in [ann, bo] { shed.accept(who) }
    shed.skip_to("2027-08-01T12:00:00Z")
    shed.sit_out(ann)
    bos = Seen.of(shed.choice(bo))
    shed.confirm(bo)
    expect shed.people[bo].send(Server.offers.sit_out(bos)) fails e
      and e.message.contains("has been confirmed")
    expect shed.offers() == ["sits out 2027", "-", "-"]
  })
}

test "nobody sits out on the strength of a year that has since changed" {
  play(() => {
    shed = Shed()
    shed.make_offers()
    shown = Seen.of(shed.choice(ann))
    dig(shed.grower, shed.id, 30)
    expect shed.people[ann].send(Server.offers.sit_out(shown)) fails e
      and e.code == "changed_elsewhere"
    expect shed.choice(ann).year_if_sitting_out == 2028
  })
}

test "an order that sits out can still be reduced, canceled or declined" {
  play(() => {
    shed = Shed()
    shed.make_offers()
    for who in [ann, bo] { shed.sit_out(who) }
    shed.people[ann].send(Server.orders.take_fewer(Seen.of(shed.tickets[ann]), 1))
    expect shed.offers() == ["sits out 2027", "sits out 2027", "-", "-"]
    shed.people[ann].send(Server.orders.cancel(Seen.of(Ticket {
      ..shed.tickets[ann],
      quantity: 1,
    })))

    shed.grower.send(Server.handovers.decline(Seen.of(shed.tickets[bo]), "No."))
    expect shed.offers() == ["-", "-"]
  })
}

test "at New Year every offer ends without mail, and only the lapses are remembered" {
  play(() => {
    var shed = Shed("2027-12-25")
    shed.make_offers()
    shed.accept(ann)
    shed.skip_to("2027-12-31T22:59:00Z")
    since = checkpoint()
    expect shed.offers() == ["accepted 2027-12-31", "open 2027-12-31", "-", "-"]
    shed.skip_to("2027-12-31T23:01:00Z")
    expect shed.offers() == ["-", "-, lapsed 2027", "-", "-"]
    expect shed.years() == [2028, 2028, 2028, 2028]
    expect shed.accept(bo) fails e and e.message == "That order has no offer."

    shed.skip_to("2028-07-01T12:00:00Z")
    dig(shed.grower, shed.id, 21)
    expect mail_counts(since) == [0, 0, 0, 0]
    shed.make_offers()
    shed.skip_to("2028-07-16T12:00:00Z")
    expect shed.offers()[..2]
      == ["sits out 2028, lapsed 2028", "sits out 2028, lapsed 2027, lapsed 2028"]
  })
}

test "sitting out races with a confirmation, and just one of them wins" {
  play(() => {
    shed = Shed()
    shed.make_offers()
    shed.accept(ann)
    racers = [
      shed.people[ann].new_call(Server.offers.sit_out(Seen.of(shed.choice(ann)))),
      shed.grower.new_call(Server.handovers.confirm(Seen.of(shed.tickets[ann]))),
    ]
    simulate(only: [], () => {
      expect tasks.map_index(2, i => racers[i].send()).count(reply => reply.status() == 200) == 1
    })

    (outcome, bulbs) = (outlook(shed.people[ann])[0], shed.bulbs())
    expect (outcome == "5 confirmed" and bulbs == 16)
      or (outcome == "5 at 1 in 2029" and bulbs == 21)
  })
}

// ## Withdrawing offers

test "an offer is withdrawn when its bulbs are no longer spare, and doesn't come back with them" {
  play(() => {
    shed = Shed()
    shed.make_offers()
    for who in [ann, bo] { shed.accept(who) }
    wait(10s)
    since = checkpoint()
    dig(shed.grower, shed.id, 18)
    expect shed.offers() == ["accepted 2027-07-15", "-", "-", "-"]
    expect outlook(shed.people[bo]) == ["3 at 2 in 2028"]
    expect mail_counts(since) == [0, 1, 0, 0]
    expect first_lines(since, "bo") == [
      "Your order for 3 bulbs of Absalon can't be filled just now, so its offer has been withdrawn. It has kept its place.",
    ]

    dig(shed.grower, shed.id, 21)
    expect outlook(shed.people[bo]) == ["3 at 2 in 2027"]
    shed.set_keep(16)
    expect shed.offers() == ["accepted 2027-07-15", "-", "-", "-"]
    shed.set_keep(17)
    expect shed.offers() == ["-", "-", "-", "-"] and shed.years() == [2028, 2028, 2028, 2029]
    expect mail_counts(since) == [1, 1, 0, 0]
  })
}

test "planting or undoing the count withdraws the offers, and whoever sits out still does" {
  play(() => {
    shed = Shed()
    shed.make_offers()
    shed.sit_out(ann)
    shed.accept(bo)
    wait(10s)
    since = checkpoint()
    if each(true, false) {
      expect shed.replant(0) fails e and e.message.contains("The offers have changed.")
      shed.replant(1)
      expect shed.years() == [2028, 2028, 2028, 2028]
    } else {
      // The ten that were planted become 13 and then 17, which Ann is first in line for.
      undo_dig(shed.grower, shed.id)
      expect shed.years() == [2028, 2029, 2030, 2031]
    }

    expect mail_counts(since) == [0, 1, 0, 0]
    dig(shed.grower, shed.id, 21)
    expect shed.offers() == ["sits out 2027", "-", "-", "-"]
    expect shed.years() == [2029, 2027, 2027, 2027]
  })
}

test "an earlier order with no offer still comes first when the bulbs run short" {
  play(() => {
    shed = Shed()
    shed.confirm(ann)
    shed.make_offers()
    shed.grower.send(Server.handovers.take_back(packed(shed.tickets[ann])))
    expect shed.offers() == ["-", "open 2027-07-15", "-", "-"]
    dig(shed.grower, shed.id, 19)
    expect shed.offers() == ["-", "-", "-", "-"]
  })
}

test "an offer that has lapsed isn't withdrawn, and its collector isn't mailed" {
  play(() => {
    var shed = Shed()
    shed.make_offers()
    shed.skip_to("2027-07-16T12:00:00Z")
    since = checkpoint()
    shed.replant(0)
    expect shed.offers()[..2] == List.filled(2, "sits out 2027, lapsed 2027")
    expect mail_counts(since) == [0, 0, 0, 0]
  })
}

test "offers, answers and a correction race, and leave no offer without its bulbs" {
  play(() => {
    (shed, since) = (Shed(), checkpoint())
    offering = shed.grower.new_call(Server.offers.make(shed.id))
    racers = [
      copy offering,
      offering,
      shed.people[bo].new_call(Server.offers.accept(Seen.of(shed.tickets[bo]))),
      shed.grower.new_call(Server.digging.count(Seen.of(tally(shed.grower, shed.id)), 18)),
    ]
    simulate(only: [], () => {
      expect tasks.map_index(4, i => racers[i].send()).all(reply => reply.status() != 500)
    })

    expect shed.offers() == ["open 2027-07-15", "-", "-", "-"]
    expect mail_counts(since)[ann] == 1
  })
}
