import test_tabs { css }
import server/scenarios { becomes_true, checkpoint, wait }
import ./account { joined, signed_in }
import ./garden {
  ask, dig, first_lines, give_address, outlook, packed, plant, post, serve, skip_to, tally,
  the_grower,
}
import ./handovers
import ./main { play }
import ./variety { Harvest }
import ./catalog

with scenarios

test "each collector's confirmed orders make one parcel, which goes once it's posted"
    with test_tabs {
  play(() => {
    (grower, ann, bo) = (the_grower(), joined("ann"), joined("bo"))
    absalon = plant(grower, bulbs: 30, is_lifted: true)
    insulinde = plant(grower, "Insulinde", bulbs: 30, is_lifted: true)
    serve(grower, [ask(ann, absalon, 3), ask(bo, absalon, 1), ask(ann, insulinde, 2)])
    _ = ask(ann, absalon, 4)
    give_address(ann, "Heereweg 1, Lisse")

    tab = grower.open_tab("/parcels")
    expect tab.texts(css(".parcels h2")) == ["ann", "bo"]
    expect tab.texts(css("address, .parcels .status")) == ["Heereweg 1, Lisse", "No address yet"]
    expect tab.texts(css(".parcels .list li > div"))
      == ["3 × Absalon", "2 × Insulinde", "1 × Absalon"]
    expect tab.texts(css(".total strong")) == ["5 bulbs in all", "1 bulb in all"]
    expect not tab.is_visible("Take back ann's 3 Absalon")

    tab.click("Mark as posted to ann")
    tab.click("It's posted")
    expect tab.texts(css(".posted tbody tr > *")).join("|")
      == "ann|Absalon|3|2027|ann|Insulinde|2|2027"
    tab.click("Take back bo's 1 Absalon")
    expect tab.is_visible("There's nothing to post.")
    expect outlook(ann) == ["3 posted", "2 posted", "4 at 2 in 2027"]
    expect outlook(bo) == ["1 at 1 in 2027"]
  })
}

test "sixty orders are all confirmed, packed and recorded" with test_tabs {
  set_time_limit(2m)
  play(() => {
    skip_to("2027-07-15T12:00:00Z")
    names: List<Text> = ["ann", "bo", "cy", "di", "ed", "flo"]
    grower = the_grower()
    id = plant(grower)
    for name in names {
      collector = joined(name)
      for _ in 0..10 { _ = ask(collector, id, 1) }
    }

    expect signed_in("flo").open_tab("/orders").count(css(".waiting")) == 10
    dig(grower, id, 100)
    tab = grower.open_tab("/tulips/{id}")
    expect tab.has_text(css("main"), "of 60")
    tab.click("Digging")
    tab.click("Confirm all 60 for Absalon")
    tab.click("Set them aside")
    expect becomes_true(1m, () => tab.is_visible("60 orders confirmed, and ready to pack."))

    tab.click("Parcels")
    expect tab.texts(css(".parcels h2")) == names
    expect tab.texts(css(".total strong")) == List.filled(6, "10 bulbs in all")
    expect tab.count(css(".parcels .list li")) == 60
    for name in names {
      tab.click("Mark as posted to {name}")
      tab.click("It's posted")
    }

    expect grower.send(Server.parcels.posted()).map(it => it.number)
      == List.filled_by(60, i => i + 1)
    expect tab.has_text(css(".posted"), "of 60")
    expect tally(grower, id).bed.bulbs == 40
  })
}

test "the grower declines an order from the packing list" with test_tabs {
  play(() => {
    (grower, ann) = (the_grower(), joined("ann"))
    serve(grower, [ask(ann, plant(grower, bulbs: 30, is_lifted: true), 3)])
    tab = grower.open_tab("/parcels")
    tab.click("Decline ann's 3 Absalon")
    tab.type("Reason", "They have a virus.")
    tab.click("Decline order")
    expect outlook(ann) == ["3 declined"]
  })
}

test "a collector sees that their bulbs are ready, and is asked for an address" with test_tabs {
  play(() => {
    (grower, ann) = (the_grower(), joined("ann"))
    ticket = ask(ann, plant(grower, bulbs: 30, is_lifted: true), 3)
    serve(grower, [ticket])
    tab = ann.open_tab("/orders")
    expect tab.texts(css(".ready h2")) == ["Absalon, 3 bulbs"]
    expect tab.is_visible("Add your postal address")

    give_address(ann, "Heereweg 1, Lisse")
    post(grower, [ticket])
    tab.reload()
    expect tab.texts(css(".past .badge")) == ["Posted in 2027"]
    expect tab.count(css(".ready")) == 0 and not tab.is_visible("Add your postal address")
  })
}

test "a parcel isn't posted if a corrected count leaves too few to keep" {
  play(() => {
    grower = the_grower()
    id = plant(grower, bulbs: 51, is_lifted: true)
    ticket = ask(joined("ann"), id, 4)
    serve(grower, [ticket])
    dig(grower, id, 15)
    expect post(grower, [ticket]) fails e and e.message.contains("below the number to keep")
    dig(grower, id, 16)
    post(grower, [ticket])
  })
}

test "the packing list says what to hold back, and the rest of the parcel can go" with test_tabs {
  play(() => {
    (grower, ann) = (the_grower(), joined("ann"))
    absalon = plant(grower, bulbs: 51, is_lifted: true)
    insulinde = plant(grower, "Insulinde", bulbs: 30, is_lifted: true)
    serve(grower, [ask(ann, absalon, 4), ask(ann, insulinde, 2)])
    dig(grower, absalon, 15)

    tab = grower.open_tab("/parcels")
    expect tab.texts(css(".held"))
      == ["Don't post these. Their harvest was short, and left Absalon below the number to keep."]
    expect tab.texts(css(".total strong")) == ["2 bulbs in all"]
    tab.click("Mark as posted to ann")
    tab.click("It's posted")
    expect outlook(ann) == ["4 confirmed", "2 posted"]
    expect not tab.is_visible("Mark as posted to ann")

    dig(grower, absalon, 16)
    tab.reload()
    expect tab.count(css(".held")) == 0 and tab.is_visible("Mark as posted to ann")
  })
}

test "the whole warning about a held order shows, however long the name is" with test_tabs {
  set_time_limit(2m)
  play(() => {
    grower = the_grower()
    id = plant(grower, "Second Duke of {"Lisse".repeat(9)}", bulbs: 51, is_lifted: true)
    serve(grower, [ask(joined("ann"), id, 4)])
    dig(grower, id, 15)
    tab = grower.open_tab("/parcels")
    for width in [1280, 390] {
      tab.resize(width, 800)
      expect not tab.overflows_horizontally(css(".held, .parcels .card, html"))
    }
  })
}

test "a held order goes back to its place, even though a later one has been posted" with test_tabs {
  play(() => {
    skip_to("2027-07-15T12:00:00Z")
    (grower, ann, bo) = (the_grower(), joined("ann"), joined("bo"))
    id = plant(grower)
    (anns, bos) = (ask(ann, id, 5), ask(bo, id, 3))
    dig(grower, id, 20)
    serve(grower, [anns, bos])
    post(grower, [bos])
    tab = grower.open_tab("/parcels")
    expect not tab.is_visible("Take back ann's 5 Absalon")
    expect grower.send(Server.handovers.take_back(packed(anns))) fails e
      and e.message.contains("A later order has been served")

    dig(grower, id, 17)
    expect tally(grower, id).bed.bulbs == 9
    wait(10s)
    since = checkpoint()
    tab.reload()
    tab.click("Take back ann's 5 Absalon")
    expect tab.is_visible("There's nothing to post.")
    expect tally(grower, id).bed.bulbs == 14
    expect tally(grower, id).harvest == Harvest { year: 2027, planted: 10, counted: 17, sent: 3 }
    expect outlook(ann) == ["5 at 1 in 2028"] and outlook(bo) == ["3 posted"]
    wait(10s)
    expect first_lines(since, "ann")
      == ["Your order for 5 bulbs of Absalon can't be sent yet. It has kept its place."]
  })
}

test "a held order can't go back past one that's confirmed and hasn't been posted" {
  play(() => {
    grower = the_grower()
    id = plant(grower)
    (anns, bos) = (ask(joined("ann"), id, 5), ask(joined("bo"), id, 3))
    dig(grower, id, 20)
    serve(grower, [anns, bos])
    dig(grower, id, 17)
    expect grower.send(Server.handovers.take_back(packed(anns))) fails e
      and e.message.contains("A later order has been served")
  })
}

test "a parcel that would leave too few is still held after New Year, whatever is counted" {
  play(() => {
    id = plant(the_grower(), bulbs: 51, is_lifted: true)
    ticket = ask(joined("ann"), id, 4)
    serve(the_grower(), [ticket])
    dig(the_grower(), id, 15)
    skip_to("2028-01-01T12:00:00Z")
    grower = the_grower()
    expect post(grower, [ticket]) fails e and e.message.contains("below the number to keep")
    dig(grower, id, each(11, 12, 40))
    expect post(grower, [ticket]) fails e and e.message.contains("below the number to keep")
  })
}

test "nor does setting the clock back into last year let such a parcel go" {
  play(() => {
    skip_to("2027-12-31T23:01:00Z")
    grower = the_grower()
    id = plant(grower, bulbs: 51, is_lifted: true)
    ticket = ask(joined("ann"), id, 4)
    serve(grower, [ticket])
    dig(grower, id, 15)
    skip_to("2027-12-31T22:59:00Z")
    expect post(grower, [ticket]) fails e and e.message.contains("below the number to keep")
  })
}

test "last summer's held order can be declined, and none of its bulbs go back" with test_tabs {
  play(() => {
    skip_to("2027-07-15T12:00:00Z")
    id = plant(the_grower())
    ticket = ask(joined("ann"), id, 5)
    dig(the_grower(), id, 20)
    serve(the_grower(), [ticket])
    dig(the_grower(), id, 14)
    wait(10s)

    skip_to("2028-01-02T12:00:00Z")
    (grower, ann, since) = (the_grower(), signed_in("ann"), checkpoint())
    expect post(grower, [ticket]) fails e and e.message.contains("below the number to keep")
    expect grower.send(Server.handovers.take_back(packed(ticket))) fails e
      and e.message.contains("can't go back")
    tab = grower.open_tab("/parcels")
    expect not tab.is_visible("Take back ann's 5 Absalon")
    tab.click("Decline ann's 5 Absalon")
    expect tab.has_text(css(".declining"), "If you planted them, edit the bed's number.")
    tab.type("Reason", "I counted too many.")
    tab.click("Decline order")

    expect tab.is_visible("There's nothing to post.")
    expect ann.open_tab("/orders").is_visible("The grower says: “I counted too many.”")
    shown = ann.send(Server.catalog.overview(id))
    expect shown.bed.bulbs == 9
    expect shown.harvests == [Harvest { year: 2027, planted: 10, counted: 14, sent: 5 }]
    wait(10s)
    expect first_lines(since, "ann")
      == ["Your order for 5 bulbs of Absalon was declined: I counted too many."]
  })
}

test "a screen from before New Year doesn't write bulbs off without the warning" with test_tabs {
  play(() => {
    skip_to("2027-12-31T22:58:00Z")
    (grower, ann) = (the_grower(), joined("ann"))
    serve(grower, [ask(ann, plant(grower, bulbs: 30, is_lifted: true), 3)])
    tab = grower.open_tab("/parcels")
    tab.click("Decline ann's 3 Absalon")
    tab.type("Reason", "They have a virus.")
    expect not tab.has_text(css(".declining"), "edit the bed's number")

    skip_to("2027-12-31T23:01:00Z")
    tab.click("Decline order")
    expect tab.is_visible("That order's year has ended, so its bulbs can no longer go back.")
    expect outlook(ann) == ["3 confirmed"]
    expect tab.has_text(css(".declining"), "edit the bed's number")
    tab.click("Decline order")
    expect outlook(ann) == ["3 declined"]
  })
}

test "a poor summer doesn't stop last year's parcel from being ticked off" {
  play(() => {
    id = plant(the_grower(), bulbs: 30, is_lifted: true)
    ticket = ask(joined("ann"), id, 4)
    serve(the_grower(), [ticket])
    skip_to("2028-07-01T12:00:00Z")
    grower = the_grower()
    dig(grower, id, 5)
    shown = grower.send(Server.parcels.list())[0].packets[0]
    expect shown.can_post and shown.can_decline and not shown.can_take_back
    post(grower, [ticket])
  })
}

test "only a grower posts an order, only once it's confirmed, and that's final" {
  play(() => {
    (grower, ann) = (the_grower(), joined("ann"))
    ticket = ask(ann, plant(grower, bulbs: 30, is_lifted: true), 3)
    expect post(grower, [ticket]) fails e and e.message.contains("is waiting")
    serve(grower, [ticket])
    expect ann.send(Server.parcels.list()) fails e and e.kind is :forbidden
    expect post(ann, [ticket]) fails e and e.kind is :forbidden

    post(grower, [ticket])
    (seen, is_final) = (Seen.of(ticket), "That order has been posted.")
    expect post(grower, [ticket]) fails e and e.message == is_final
    for call in [Server.handovers.take_back(seen), Server.handovers.decline(seen, "No.")] {
      expect grower.send(call) fails e and e.message == is_final
    }
  })
}
