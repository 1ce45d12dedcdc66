// Accepting an offer after it has lapsed.
import calls { Seen }
import tasks
import server/scenarios { checkpoint, kill, start, wait }
import ./garden {
  Shed, after_the_lapse, ann, bo, cy, di, dig, give_address, mail_counts, no_longer_spare,
  not_its_turn, outlook, packed, serve, undo_dig,
}
import ./handovers
import ./main { play }
import ./offers
import ./orders { sitting_out }

with scenarios

fn take_fewer(edit shed: Shed, who: Int, quantity: Int) {
  shed.people[who].send(Server.orders.take_fewer(Seen.of(shed.tickets[who]), quantity))
  shed.tickets[who].quantity = quantity
}

const lapsed = "sits out 2027, lapsed 2027"
const late = "accepted late, lapsed 2027"
const on_time = "accepted 2027-07-15"
const no_offer = "That order has no offer."
const planted = "Absalon is back in the ground. Your order keeps its place."

test "a late acceptance puts the order back in its place, with no mail and no handover" {
  play(() => {
    (shed, since) = (after_the_lapse(), checkpoint())
    expect shed.years() == [2029, 2027, 2027, 2027]
    shed.accept(ann)
    expect mail_counts(since) == [0, 0, 0, 0]
    if each(false, true) {
      kill()
      start([])
    }

    expect shed.bulbs() == 21 and shed.years() == [2027, 2027, 2028, 2029]
    expect shed.offers() == [late, on_time, "-", "-"]
    expect shed.offers_seen_by(shed.people[bo]) == ["-", "-", "-", "-"]
    expect shed.confirm(bo) fails e and e.message == not_its_turn
    serve(shed.grower, shed.tickets[..2])
    expect shed.bulbs() == 13
  })
}

test "one collector accepts late while another still sits out" {
  play(() => {
    shed = after_the_lapse(has_bo_accepted: false)
    expect shed.years() == [2028, 2028, 2027, 2027]
    shed.accept(bo)
    expect shed.offers() == [lapsed, late, "-", "-"] and shed.years() == [2029, 2027, 2027, 2027]
    shed.confirm(bo)
    expect shed.bulbs() == 18
  })
}

test "a late acceptance is for the order's present size, and new offers leave it alone" {
  play(() => {
    var shed = after_the_lapse()
    take_fewer(edit shed, ann, 3)
    shed.accept(ann)
    expect outlook(shed.people[ann]) == ["3 at 1 in 2027"]
    expect shed.years() == [2027, 2027, 2027, 2028]
    expect shed.make_offers() == 1 and shed.offers() == [late, on_time, "open 2027-08-03", "-"]
  })
}

test "only the collector of a lapsed offer accepts late, and only with an address" {
  play(() => {
    shed = after_the_lapse()
    for other in [copy shed.people[bo], copy shed.grower] {
      expect other.send(Server.offers.accept(Seen.of(shed.tickets[ann]))) fails e
        and e.kind is :not_found
    }

    expect shed.accept(cy) fails e and e.message == no_offer
    give_address(shed.people[ann], "")
    expect shed.accept(ann) fails e and e.message == "Add your postal address first."
    expect shed.offers() == [lapsed, on_time, "-", "-"]
    give_address(shed.people[ann], "Heereweg 1, Lisse")
    shed.accept(ann)
    expect shed.offers()[ann] == late
  })
}

test "whoever chooses to sit out can't come back, even if they had accepted late" {
  play(() => {
    shed = after_the_lapse()
    shed.accept(ann)
    expect shed.choice(ann).year_if_sitting_out == 2029
    for who in [ann, bo] {
      shed.sit_out(who)
      expect shed.accept(who) fails e and e.message == sitting_out
    }

    kill()
    start([])
    expect shed.accept(ann) fails e and e.message == sitting_out
    expect shed.offers() == [lapsed, "sits out 2027", "-", "-"]
  })
}

test "nobody accepts late while the bulbs are planted, but they can once those are lifted again" {
  play(() => {
    shed = after_the_lapse()
    shed.replant(1)
    expect shed.accept(ann) fails e and e.message == planted
    expect shed.years() == [2028, 2028, 2028, 2028]
    dig(shed.grower, shed.id, 21)
    shed.accept(ann)
    expect shed.offers() == [late, "-", "-", "-"] and shed.years() == [2027, 2027, 2028, 2029]
  })
}

test "accepting late ends at Dutch New Year, and so does an offer that was accepted late" {
  play(() => {
    var shed = after_the_lapse()
    shed.skip_to("2027-12-31T22:59:00Z")
    if each(true, false) {
      shed.accept(ann)
      expect shed.offers()[ann] == late
    }

    shed.skip_to("2027-12-31T23:01:00Z")
    expect shed.accept(ann) fails e and e.message == no_offer
    shed.skip_to("2028-07-01T12:00:00Z")
    dig(shed.grower, shed.id, 28)
    expect shed.accept(ann) fails e and e.message == no_offer
    expect shed.offers() == ["-, lapsed 2027", "-", "-", "-"]
  })
}

test "a late acceptance can't have bulbs that are on offer to others" {
  play(() => {
    var shed = after_the_lapse()
    expect shed.make_offers() == 2
    shed.accept(cy)
    wait(10s)
    (offers, since) = (shed.offers(), checkpoint())
    expect shed.accept(ann) fails e and e.message == no_longer_spare
    expect shed.offers() == offers and mail_counts(since) == [0, 0, 0, 0]

    // That frees four of the nine.
    shed.sit_out(di)
    expect shed.accept(ann) fails e and e.message == no_longer_spare
    take_fewer(edit shed, ann, 4)
    shed.accept(ann)
    expect shed.offers() == [late, on_time, "accepted 2027-08-03", "sits out 2027"]
  })
}

test "a late acceptance can follow later handovers, but only if they have left enough" {
  play(() => {
    shed = after_the_lapse()
    serve(shed.grower, shed.tickets[bo..di])
    expect shed.accept(ann) fails e and e.message == no_longer_spare
    shed.grower.send(Server.handovers.take_back(packed(shed.tickets[cy])))
    shed.accept(ann)
    shed.confirm(ann)
    expect shed.bulbs() == 13
  })
}

test "an earlier order comes first, so a late acceptance needs the bulbs for both" {
  play(() => {
    shed = after_the_lapse(has_bo_accepted: false)
    shed.accept(ann)
    dig(shed.grower, shed.id, 19)
    expect shed.accept(bo) fails e and e.message == no_longer_spare
    dig(shed.grower, shed.id, 20)
    shed.accept(bo)
    expect shed.offers() == [late, late, "-", "-"]
  })
}

test "an offer that was accepted late can be accepted again, shrunk and withdrawn like any other" {
  play(() => {
    var shed = after_the_lapse(has_bo_accepted: false)
    for _ in 0..2 { shed.accept(ann) }
    take_fewer(edit shed, ann, 4)
    shed.skip_to("2027-09-01T12:00:00Z")
    expect shed.offers()[ann] == late
    since = checkpoint()
    match each(1, 2, 3, 4) {
      1 => dig(shed.grower, shed.id, 15)
      2 => shed.set_keep(18)
      3 => shed.replant(1)
      else => undo_dig(shed.grower, shed.id)
    }

    expect mail_counts(since) == [1, 0, 0, 0]
    dig(shed.grower, shed.id, 30)
    expect shed.accept(ann) fails e and e.message == no_offer
    expect shed.offers()[ann] == "-, lapsed 2027"
  })
}

test "a second lapse in a year is listed once, and can be accepted late, unlike a choice" {
  play(() => {
    var shed = after_the_lapse()
    shed.accept(ann)
    for counted in [16, 21] { dig(shed.grower, shed.id, counted) }
    shed.make_offers()
    expect shed.offers()[ann] == "open 2027-08-03, lapsed 2027"
    has_chosen = each(false, true)
    if has_chosen { shed.sit_out(ann) }
    shed.skip_to("2027-08-04T12:00:00Z")
    expect shed.offers()[ann] == lapsed
    expect (shed.accept(ann) fails e and e.message == sitting_out) == has_chosen
    expect shed.offers()[ann] == (if has_chosen { lapsed } else { late })
  })
}

test "a choice in one year doesn't stop a late acceptance in the next" {
  play(() => {
    var shed = Shed()
    shed.make_offers()
    shed.sit_out(ann)
    shed.skip_to("2028-07-01T12:00:00Z")
    dig(shed.grower, shed.id, 21)
    shed.make_offers()
    shed.skip_to("2028-07-20T12:00:00Z")
    shed.accept(ann)
    expect shed.offers()[ann] == "accepted late, lapsed 2028"
  })
}

test "if the clock is set back and reopens an offer whose bulbs are taken, none are overdrawn" {
  play(() => {
    var shed = after_the_lapse()
    shed.make_offers()
    shed.skip_to("2027-08-03T22:01:00Z")
    shed.accept(ann)
    shed.skip_to("2027-08-03T21:59:00Z")
    shed.accept(cy)
    serve(shed.grower, shed.tickets[..2])
    expect shed.confirm(cy) fails e and e.message.contains("that you keep")
    expect shed.make_offers() == 0 and shed.offers() == ["-", "-"] and shed.bulbs() == 13
  })
}

test "a late acceptance races with new offers, and the bulbs only go to one side" {
  play(() => {
    shed = after_the_lapse()
    racers = [
      shed.people[ann].new_call(Server.offers.accept(Seen.of(shed.tickets[ann]))),
      shed.grower.new_call(Server.offers.make(shed.id)),
    ]
    simulate(only: [], () => {
      expect tasks.map_index(2, i => racers[i].send()).all(reply => reply.status() != 500)
    })

    offers = shed.offers()
    expect offers == [late, on_time, "-", "-"]
      or offers == [lapsed, on_time, "open 2027-08-03", "open 2027-08-03"]
  })
}

test "a late acceptance races with a later order's confirmation, and just one of them wins" {
  play(() => {
    shed = after_the_lapse()
    shed.confirm(bo)
    racers = [
      shed.people[ann].new_call(Server.offers.accept(Seen.of(shed.tickets[ann]))),
      shed.grower.new_call(Server.handovers.confirm(Seen.of(shed.tickets[cy]))),
    ]
    simulate(only: [], () => {
      expect tasks.map_index(2, i => racers[i].send()).count(reply => reply.status() == 200) == 1
    })

    (offers, bulbs) = (shed.offers(), shed.bulbs())
    expect (offers == [late, "-", "-"] and bulbs == 18) or (offers == [lapsed, "-"] and bulbs == 16)
  })
}
