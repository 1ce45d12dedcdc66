// The packing list, and posting its parcels. Orders that are held are in holds.tests.
import test_tabs { css }
import server/scenarios { becomes_true }
import ./account { joined, signed_in }
import ./garden { ask, dig, give_address, outlook, plant, post, serve, skip_to, tally, the_grower }
import ./handovers
import ./main { play }

with scenarios

test "each collector's confirmed orders make one parcel, which goes once it's posted"
    with test_tabs {
  play(() => {
    (grower, ann, bo) = (the_grower(), joined("ann"), joined("bo"))
    absalon = plant(grower, bulbs: 30, is_lifted: true)
    insulinde = plant(grower, "Insulinde", bulbs: 30, is_lifted: true)
    serve(grower, [ask(ann, absalon, 3), ask(bo, absalon, 1), ask(ann, insulinde, 2)])
    _ = ask(ann, absalon, 4)
    give_address(ann, "Heereweg 1, Lisse")

    tab = grower.open_tab("/parcels")
    expect tab.texts(css(".parcels h2")) == ["ann", "bo"]
    expect tab.texts(css("address, .parcels .status")) == ["Heereweg 1, Lisse", "No address yet"]
    expect tab.texts(css(".parcels .list li > div"))
      == ["3 × Absalon", "2 × Insulinde", "1 × Absalon"]
    expect tab.texts(css(".total strong")) == ["5 bulbs in all", "1 bulb in all"]
    expect not tab.is_visible("Take back ann's 3 Absalon")

    tab.click("Mark as posted to ann")
    tab.click("It's posted")
    expect tab.texts(css(".posted tbody tr > *")).join("|")
      == "ann|Absalon|3|2027|ann|Insulinde|2|2027"
    tab.click("Take back bo's 1 Absalon")
    expect tab.is_visible("There's nothing to post.")
    expect outlook(ann) == ["3 posted", "2 posted", "4 at 2 in 2027"]
    expect outlook(bo) == ["1 at 1 in 2027"]
  })
}

test "sixty orders are all confirmed, packed and recorded" with test_tabs {
  set_time_limit(2m)
  play(() => {
    skip_to("2027-07-15T12:00:00Z")
    names: List<Text> = ["ann", "bo", "cy", "di", "ed", "flo"]
    grower = the_grower()
    id = plant(grower)
    for name in names {
      collector = joined(name)
      for _ in 0..10 { _ = ask(collector, id, 1) }
    }

    expect signed_in("flo").open_tab("/orders").count(css(".waiting")) == 10
    dig(grower, id, 100)
    tab = grower.open_tab("/tulips/{id}")
    expect tab.has_text(css("main"), "of 60")
    tab.click("Digging")
    tab.click("Confirm all 60 for Absalon")
    tab.click("Set them aside")
    expect becomes_true(1m, () => tab.is_visible("60 orders confirmed, and ready to pack."))

    tab.click("Parcels")
    expect tab.texts(css(".parcels h2")) == names
    expect tab.texts(css(".total strong")) == List.filled(6, "10 bulbs in all")
    expect tab.count(css(".parcels .list li")) == 60
    for name in names {
      tab.click("Mark as posted to {name}")
      tab.click("It's posted")
    }

    expect grower.send(Server.parcels.posted()).map(it => it.number)
      == List.filled_by(60, i => i + 1)
    expect tab.has_text(css(".posted"), "of 60")
    expect tally(grower, id).bed.bulbs == 40
  })
}

test "the grower declines an order from the packing list" with test_tabs {
  play(() => {
    (grower, ann) = (the_grower(), joined("ann"))
    serve(grower, [ask(ann, plant(grower, bulbs: 30, is_lifted: true), 3)])
    tab = grower.open_tab("/parcels")
    tab.click("Decline ann's 3 Absalon")
    tab.type("Reason", "They have a virus.")
    tab.click("Decline order")
    expect outlook(ann) == ["3 declined"]
  })
}

test "a collector sees that their bulbs are ready, and is asked for an address" with test_tabs {
  play(() => {
    (grower, ann) = (the_grower(), joined("ann"))
    ticket = ask(ann, plant(grower, bulbs: 30, is_lifted: true), 3)
    serve(grower, [ticket])
    tab = ann.open_tab("/orders")
    expect tab.texts(css(".ready h2")) == ["Absalon, 3 bulbs"]
    expect tab.is_visible("Add your postal address")

    give_address(ann, "Heereweg 1, Lisse")
    post(grower, [ticket])
    tab.reload()
    expect tab.texts(css(".past .badge")) == ["Posted in 2027"]
    expect tab.count(css(".ready")) == 0 and not tab.is_visible("Add your postal address")
  })
}

test "a screen from before New Year doesn't write bulbs off without the warning" with test_tabs {
  play(() => {
    skip_to("2027-12-31T22:58:00Z")
    (grower, ann) = (the_grower(), joined("ann"))
    serve(grower, [ask(ann, plant(grower, bulbs: 30, is_lifted: true), 3)])
    tab = grower.open_tab("/parcels")
    tab.click("Decline ann's 3 Absalon")
    tab.type("Reason", "They have a virus.")
    expect not tab.has_text(css(".declining"), "edit the bed's number")

    skip_to("2027-12-31T23:01:00Z")
    tab.click("Decline order")
    expect tab.is_visible("That order's year has ended, so its bulbs can no longer go back.")
    expect outlook(ann) == ["3 confirmed"]
    expect tab.has_text(css(".declining"), "edit the bed's number")
    tab.click("Decline order")
    expect outlook(ann) == ["3 declined"]
  })
}

test "only a grower posts an order, only once it's confirmed, and that's final" {
  play(() => {
    (grower, ann) = (the_grower(), joined("ann"))
    ticket = ask(ann, plant(grower, bulbs: 30, is_lifted: true), 3)
    expect post(grower, [ticket]) fails e and e.message.contains("is waiting")
    serve(grower, [ticket])
    expect ann.send(Server.parcels.list()) fails e and e.kind is :forbidden
    expect post(ann, [ticket]) fails e and e.kind is :forbidden

    post(grower, [ticket])
    (seen, is_final) = (Seen.of(ticket), "That order has been posted.")
    expect post(grower, [ticket]) fails e and e.message == is_final
    for call in [Server.handovers.take_back(seen), Server.handovers.decline(seen, "No.")] {
      expect grower.send(call) fails e and e.message == is_final
    }
  })
}
