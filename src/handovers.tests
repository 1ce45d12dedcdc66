// Confirming, taking back and declining orders. Those that are held are in holds.tests.
import tasks
import test_tabs { css }
import server/scenarios { wait }
import ./account { joined }
import ./garden {
  ask, dig, outlook, packed, plant, plant_again, serve, skip_to, tally, the_grower, undo_dig,
}
import ./main { play }
import ./people { id_of }

with scenarios

const below_the_number_to_keep = "That would take Absalon below the 12 bulbs that you keep."

test "the grower can send down to the number to keep, and not one bulb more" {
  play(() => {
    (grower, ann) = (the_grower(), joined("ann"))
    id = plant(grower, bulbs: 17, is_lifted: true)
    (first, second, third) = (ask(ann, id, 3), ask(ann, id, 2), ask(ann, id, 1))
    serve(grower, [first, second])
    expect serve(grower, [third]) fails e and e.message == below_the_number_to_keep
    expect tally(grower, id).bed.bulbs == 12
    expect outlook(ann) == ["3 confirmed", "2 confirmed", "1 at 1 in 2028"]
  })
}

test "a small order only gets past a large one if the grower declines that" {
  play(() => {
    (grower, ann, bo) = (the_grower(), joined("ann"), joined("bo"))
    id = plant(grower, bulbs: 14, is_lifted: true)
    (large, small) = (ask(ann, id, 9), ask(bo, id, 1))
    expect serve(grower, [small]) fails e
      and e.message.contains("An earlier order is still waiting")
    grower.send(Server.handovers.decline(Seen.of(large), "Too many."))
    serve(grower, [small])
    expect serve(grower, [large]) fails e and e.message == "That order has been declined."
    expect tally(grower, id).bed.bulbs == 13
  })
}

test "nothing is sent from an estimate, from a planted bed or from last year's count" {
  play(() => {
    grower = the_grower()
    id = plant(grower, bulbs: 50)
    ticket = ask(joined("ann"), id, 1)
    expect serve(grower, [ticket]) fails e and e.message.contains("enter the count first")

    dig(grower, id, 60)
    if each(true, false) { plant_again(grower, id) } else { skip_to("2028-01-02T12:00:00Z") }

    expect serve(the_grower(), [ticket]) fails e and e.message.contains("enter the count first")
  })
}

test "an order isn't confirmed as it was before its collector changed it, or confirmed twice" {
  play(() => {
    (grower, ann) = (the_grower(), joined("ann"))
    ticket = ask(ann, plant(grower, bulbs: 30, is_lifted: true), 3)
    ann.send(Server.orders.take_fewer(Seen.of(ticket), 2))
    expect serve(grower, [ticket]) fails e and e.message.contains("has just changed")

    smaller = Ticket { ..ticket, quantity: 2 }
    expect serve(grower, [smaller, smaller]) fails e and e.message.contains("has been confirmed")
    expect ann.send(Server.orders.cancel(Seen.of(smaller))) fails e
      and e.message.contains("has been confirmed")
    expect ann.send(Server.orders.take_fewer(Seen.of(smaller), 1)) fails e
      and e.message.contains("has been confirmed")
  })
}

test "a corrected count doesn't bring back the bulbs that have gone" {
  play(() => {
    grower = the_grower()
    id = plant(grower, bulbs: 15, is_lifted: true)
    serve(grower, [ask(joined("ann"), id, 3)])
    dig(grower, id, 16)
    expect tally(grower, id).bed.bulbs == 13
    expect dig(grower, id, 2) fails e and e.message == "Include the 3 that you've handed over."
    expect undo_dig(grower, id) fails e
      and e.message == "Bulbs have been handed over from this count."
  })
}

test "confirmed orders are taken back from the last, or declined, and their bulbs return" {
  play(() => {
    (grower, ann) = (the_grower(), joined("ann"))
    id = plant(grower, bulbs: 17, is_lifted: true)
    (first, second) = (ask(ann, id, 3), ask(ann, id, 2))
    serve(grower, [first, second])
    expect grower.send(Server.handovers.take_back(packed(first))) fails e
      and e.message.contains("A later order has been served")

    grower.send(Server.handovers.take_back(packed(second)))
    expect grower.send(Server.handovers.take_back(Seen.of(second))) fails e
      and e.message == "That order is waiting in the line."
    expect grower.send(Server.handovers.decline(packed(second), "No.")) fails e
      and e.message == "That order is waiting in the line."
    expect tally(grower, id).bed.bulbs == 14
    grower.send(Server.handovers.decline(packed(first), "As you asked."))
    expect tally(grower, id).bed.bulbs == 17
    expect outlook(ann) == ["3 declined", "2 at 1 in 2027"]
  })
}

test "taking an order back can't leave its collector waiting for more than ten" {
  play(() => {
    (grower, ann) = (the_grower(), joined("ann"))
    id = plant(grower, bulbs: 30, is_lifted: true)
    first = ask(ann, id, 6)
    serve(grower, [first])
    (_, second) = (ask(joined("bo"), id, 10), ask(ann, id, 5))
    expect grower.send(Server.handovers.take_back(packed(first))) fails e
      and e.message.contains("would be waiting for more than 10")

    ann.send(Server.orders.take_fewer(Seen.of(second), 4))
    grower.send(Server.handovers.take_back(packed(first)))
    expect outlook(ann) == ["6 at 1 in 2027", "4 at 3 in 2028"]
  })
}

test "last year's bulbs can't be returned to this year's count" {
  play(() => {
    id = plant(the_grower(), bulbs: 17, is_lifted: true)
    ticket = ask(joined("ann"), id, 3)
    serve(the_grower(), [ticket])
    skip_to("2028-07-01T12:00:00Z")
    dig(the_grower(), id, 20)
    expect the_grower().send(Server.handovers.take_back(packed(ticket))) fails e
      and e.message.contains("has been planted again")
  })
}

test "two confirmations and a cancellation race, and just one of them wins" {
  play(() => {
    (grower, ann) = (the_grower(), joined("ann"))
    id = plant(grower, bulbs: 30, is_lifted: true)
    ticket = ask(ann, id, 3)
    confirming = grower.new_call(Server.handovers.confirm(Seen.of(ticket)))
    racers = [copy confirming, ann.new_call(Server.orders.cancel(Seen.of(ticket))), confirming]
    simulate(only: [], () => {
      expect tasks.map_index(3, i => racers[i].send()).count(reply => reply.status() == 200) == 1
    })

    (outcome, bulbs) = (outlook(ann)[0], tally(grower, id).bed.bulbs)
    expect (outcome == "3 confirmed" and bulbs == 27) or (outcome == "3 canceled" and bulbs == 30)
  })
}

test "a collector who is made a grower keeps their orders, and confirms them in their turn" {
  play(() => {
    (grower, ann, bo) = (the_grower(), joined("ann"), joined("bo"))
    id = plant(grower, bulbs: 30, is_lifted: true)
    (anns, bos) = (ask(ann, id, 3), ask(bo, id, 2))
    _ = grower.send(Server.people.set_role(id_of(grower, "bo"), :grower))
    expect outlook(bo) == ["2 at 2 in 2027"]
    expect serve(bo, [bos]) fails e and e.message.contains("An earlier order is still waiting")
    serve(bo, [anns, bos])
    expect outlook(bo) == ["2 confirmed"]
  })
}

test "a collector can't confirm, take back or decline an order, even their own" {
  play(() => {
    ann = joined("ann")
    ticket = ask(ann, plant(the_grower(), bulbs: 30, is_lifted: true), 3)
    expect serve(ann, [ticket]) fails e and e.kind is :forbidden
    expect ann.send(Server.handovers.take_back(Seen.of(ticket))) fails e and e.kind is :forbidden
    expect ann.send(Server.handovers.decline(Seen.of(ticket), "No.")) fails e
      and e.kind is :forbidden
  })
}

// ## Declining, through the page

test "a collector sees why their order was declined, and can't decline one" with test_tabs {
  play(() => {
    (id, ann) = (plant(the_grower()), joined("ann"))
    _ = ask(ann, id, 9)
    expect ann.open_tab("/tulips/{id}").count(css(".line button")) == 0
    tab = the_grower().open_tab("/tulips/{id}")
    tab.click("Decline ann's order for 9 bulbs")
    tab.type("Reason", "I can't post to Australia.")
    tab.click("Decline order")
    expect tab.is_visible("Nobody is waiting.")
    expect ann.open_tab("/orders").is_visible("The grower says: “I can't post to Australia.”")
  })
}

test "an order that's confirmed while its refusal is on the way stays confirmed" with test_tabs {
  play(() => {
    (grower, ann) = (the_grower(), joined("ann"))
    id = plant(grower, bulbs: 30, is_lifted: true)
    ticket = ask(ann, id, 9)
    tab = grower.open_tab("/tulips/{id}")
    tab.click("Decline ann's order for 9 bulbs")
    tab.type("Reason", "I'll never have that many.")
    tab.set_network(:late_request(2s))
    tab.click("Decline order")
    serve(grower, [ticket])
    wait(5s)
    expect outlook(ann) == ["9 confirmed"] and tally(grower, id).bed.bulbs == 21
    expect tab.has_text(css("body"), "That order has been confirmed, and its bulbs are set aside.")
  })
}
