// The mail about an order, and what becomes of any that's delayed, including an offer's.
import calls { Seen }
import server/scenarios { PeerResponse, checkpoint, kill, set_peer, start, wait }
import ./account { joined, signed_in }
import ./garden {
  Shed, ask, dig, first_lines, mail_counts, packed, plant, post, serve, skip_to, the_grower,
  two_orders_for,
}
import ./handovers
import ./main { play }
import ./orders { Ticket }
import ./offers

with scenarios

test "a collector is mailed each decision about their order, and nobody else is" {
  play(() => {
    (grower, ann, bo) = (the_grower(), joined("ann"), joined("bo"))
    id = plant(grower, bulbs: 15, is_lifted: true)
    (anns, bos, since) = (ask(ann, id, 3), ask(bo, id, 1), checkpoint())
    expect serve(grower, [anns, bos]) fails e and e.message.contains("that you keep")
    wait(10s)
    grower.send(Server.handovers.take_back(packed(anns)))
    wait(10s)
    grower.send(Server.handovers.decline(Seen.of(anns), "They have a virus."))
    wait(10s)
    expect first_lines(since, "ann") == [
      "Your order for 3 bulbs of Absalon is ready. Please check your postal address.",
      "Your order for 3 bulbs of Absalon can't be sent yet. It has kept its place.",
      "Your order for 3 bulbs of Absalon was declined: They have a virus.",
    ]
    expect first_lines(since, "bo").is_empty()
  })
}

// ## Trouble with the relay

test "the news outlasts a relay that's down, and a restart" {
  play(() => {
    grower = the_grower()
    ticket = ask(joined("ann"), plant(grower, bulbs: 15, is_lifted: true), 3)
    set_peer("smtp", :down)
    serve(grower, [ticket])
    wait(10s)
    kill()
    set_peer("smtp", :ok)
    since = checkpoint()
    start([])
    wait(15m)
    expect first_lines(since, "ann").size == 1
  })
}

test "decisions are mailed once, within a day of a long outage or a full mailbox" {
  (trouble, days) = each((PeerResponse.down, 24), (PeerResponse.status(552), 2))
  play(() => {
    skip_to("2027-07-01T12:00:00Z")
    grower = the_grower()
    id = plant(grower)
    (anns, bos, since) = (ask(joined("ann"), id, 5), ask(joined("bo"), id, 3), checkpoint())
    dig(grower, id, 21)
    set_peer("smtp", trouble)
    serve(grower, [anns])
    grower.send(Server.handovers.decline(Seen.of(bos), "I can't post to Australia."))
    wait(1h)
    kill()
    start([])
    wait(24h * days - 1h)

    set_peer("smtp", :ok)
    wait(24h)
    expect first_lines(since, "ann")
      == ["Your order for 5 bulbs of Absalon is ready. Please check your postal address."]
    expect first_lines(since, "bo")
      == ["Your order for 3 bulbs of Absalon was declined: I can't post to Australia."]
  })
}

// Ann's order is declined and Bo's confirmed. Cy's is confirmed and taken back, and Di's offer is
// withdrawn. That's every kind of mail but an offer's, which ends with its offer.
fn decide_during(trouble: PeerResponse) {
  shed = Shed()
  dig(shed.grower, shed.id, 26)
  shed.make_offers()
  for who in [garden.bo, garden.cy] { shed.accept(who) }
  wait(10s)

  set_peer("smtp", trouble)
  shed.grower.send(Server.handovers.decline(Seen.of(shed.tickets[garden.ann]), "No."))
  serve(shed.grower, shed.tickets[garden.bo..=garden.cy])
  shed.grower.send(Server.handovers.take_back(packed(shed.tickets[garden.cy])))
  dig(shed.grower, shed.id, 17)
}

test "every mail about an order outlasts 30 days of any trouble with the relay" {
  set_time_limit(2m)
  trouble: PeerResponse =
    each(:down, :stall, :drop, :status(421), :status(452), :status(550), :status(552), :status(554))
  play(() => {
    decide_during(trouble)
    wait(24h * 30)
    set_peer("smtp", :ok)
    since = checkpoint()
    wait(24h)
    expect mail_counts(since) == [1, 1, 2, 1]
  })
}

test "a mail that still fails after 31 days is given up, and the log says so" {
  trouble: PeerResponse = each(:down, :stall, :status(550))
  play(() => {
    since = checkpoint()
    decide_during(trouble)
    wait(24h * 31 - 1h)
    expect not since.was_logged("gave up")
    wait(24h)
    expect since.was_logged("gave up")

    set_peer("smtp", :ok)
    later = checkpoint()
    wait(24h)
    expect mail_counts(later) == [0, 0, 0, 0]
  })
}

test "mail that keeps bouncing doesn't delay anyone else's" {
  set_time_limit(2m)
  (code, time_bouncing) = (each(452, 550, 552), each(10s, 3h))
  play(() => {
    grower = the_grower()
    id = plant(grower, bulbs: 100, is_lifted: true)
    var bouncing = List<Ticket>()
    for i in 0..20 {
      collector = joined("gone{i}")
      bouncing += [ask(collector, id, 1), ask(collector, id, 1)]
    }

    anns = ask(joined("ann"), id, 1)
    set_peer("smtp", :status(code))
    serve(grower, bouncing)
    wait(time_bouncing)

    // The fake relay treats everyone alike, so Ann's mail has to go while the others are waiting.
    set_peer("smtp", :ok)
    since = checkpoint()
    serve(grower, [anns])
    wait(1s)
    expect first_lines(since, "ann").size == 1
    wait(24h)
    for i in 0..20 { expect first_lines(since, "gone{i}").size == 2 }
  })
}

test "a decision's mail that's delayed says what has become of the order, unless it was canceled" {
  play(() => {
    skip_to("2027-07-01T12:00:00Z")
    grower = the_grower()
    id = plant(grower)
    ((anns, bos), since) = (two_orders_for(id), checkpoint())
    dig(grower, id, 21)
    set_peer("smtp", :down)
    serve(grower, [anns, bos])
    post(grower, [anns])
    grower.send(Server.handovers.take_back(packed(bos)))
    signed_in("bo").send(Server.orders.cancel(Seen.of(bos)))
    wait(24h)

    set_peer("smtp", :ok)
    wait(24h)
    expect first_lines(since, "ann") == ["Your order for 5 bulbs of Absalon has been posted."]
    expect first_lines(since, "bo").is_empty()
  })
}

// ## An offer's mail that's delayed

test "a new offer's mail replaces that of a withdrawal, if that's still to go" {
  play(() => {
    skip_to("2027-07-01T12:00:00Z")
    grower = the_grower()
    id = plant(grower)
    (_, at_first) = (two_orders_for(id), checkpoint())
    dig(grower, id, 21)
    expect grower.send(Server.offers.make(id)) == 2
    expect mail_counts(at_first) == [1, 1, 0, 0]

    since = checkpoint()
    set_peer("smtp", :down)
    dig(grower, id, 16)
    wait(24h)
    dig(grower, id, 17)
    expect grower.send(Server.offers.make(id)) == 1
    wait(24h)

    set_peer("smtp", :ok)
    wait(24h)
    expect first_lines(since, "ann") == [
      "Your order for 5 bulbs of Absalon can be filled this summer. Do you still want it? The last day to answer is 16 July 2027, until midnight in the Netherlands.",
    ]
    expect first_lines(since, "bo") == [
      "Your order for 3 bulbs of Absalon can't be filled just now, so its offer has been withdrawn. It has kept its place.",
    ]
  })
}

test "a new offer's mail replaces that of a decision too" {
  play(() => {
    (shed, since) = (Shed(), checkpoint())
    set_peer("smtp", :down)
    shed.confirm(garden.ann)
    shed.grower.send(Server.handovers.take_back(packed(shed.tickets[garden.ann])))
    shed.make_offers()
    set_peer("smtp", :ok)
    wait(24h)
    expect first_lines(since, "ann").map(it => it.contains("Do you still want it?")) == [true]
  })
}

test "an offer's mail outlasts a long outage, and isn't sent once the offer has lapsed" {
  (day, counts) = each(("07-10", [1, 1, 0, 0]), ("07-16", [0, 0, 0, 0]))
  play(() => {
    var shed = Shed()
    set_peer("smtp", :down)
    shed.make_offers()
    shed.skip_to("2027-{day}T12:00:00Z")
    wait(30m)
    since = checkpoint()
    set_peer("smtp", :ok)
    wait(30m)
    expect mail_counts(since) == counts
  })
}

test "an offer's mail that was delayed isn't sent after a late acceptance" {
  play(() => {
    var shed = Shed()
    set_peer("smtp", :down)
    shed.make_offers()
    shed.skip_to("2027-07-20T12:00:00Z")
    shed.accept(garden.ann)
    since = checkpoint()
    set_peer("smtp", :ok)
    wait(1h)
    expect mail_counts(since) == [0, 0, 0, 0]
  })
}

test "an offer's mail that's delayed doesn't go to a collector who has accepted" {
  (days, counts) = each((9, [0, 1, 0, 0]), (19, [0, 0, 0, 0]))
  play(() => {
    (shed, since) = (Shed(), checkpoint())
    set_peer("smtp", :down)
    shed.make_offers()
    shed.accept(garden.ann)
    wait(24h * days)
    set_peer("smtp", :ok)
    wait(24h)
    expect mail_counts(since) == counts
  })
}

type Answer =
  | silence
  | accept
  | sit_out
  | accept_then_sit_out
  | accept_late
  | accept_then_confirm
  | cancel

test "no mail asks for an answer that has been given, whichever it was" {
  (answer, trouble) = (each(Answer.all), each(PeerResponse.down, PeerResponse.status(552)))
  play(() => {
    var shed = Shed()
    (ann, since) = (garden.ann, checkpoint())
    set_peer("smtp", trouble)
    shed.make_offers()
    wait(10s)
    if answer is :accept_late { shed.skip_to("2027-07-16T12:00:00Z") }
    if answer is :accept | :accept_then_sit_out | :accept_late | :accept_then_confirm {
      shed.accept(ann)
    }

    if answer is :sit_out | :accept_then_sit_out { shed.sit_out(ann) }
    if answer is :accept_then_confirm { shed.confirm(ann) }
    if answer is :cancel {
      shed.people[ann].send(Server.orders.cancel(Seen.of(shed.tickets[ann])))
    }

    set_peer("smtp", :ok)
    wait(24h)
    questions = first_lines(since, "ann").count(it => it.contains("Do you still want it?"))
    expect questions == (if answer is :silence { 1 } else { 0 })
  })
}

// Plays the relay for one mail, a reply at a time, and returns all that it was sent.
fn relay_replies(replies: [Str]) -> Text {
  replies.flat_map(reply => scenarios.write("relay", "{reply}\r\n", 2s).map(it => it.body)).join("")
}

test "a mail is dropped if its offer is answered while a slow relay is taking it" {
  is_accepted = each(false, true)
  play(() => {
    shed = Shed()
    dig(shed.grower, shed.id, 17)
    set_peer("smtp", :down, optional: true)
    scenarios.listen_at("relay", scenarios.peer_port(1))
    expect shed.make_offers() == 1
    expect relay_replies(["220 relay", "250 relay", "250 ok"]).contains("ann@example.com")
    if is_accepted { shed.accept(garden.ann) }

    // A relay only keeps a mail that ends with a dot on a line of its own.
    expect relay_replies(["250 ok", "354 go on"]).ends_with("\r\n.\r\n") == not is_accepted
  })
}
