// Placing, following, reducing and canceling an order, through a collector's screens.
import calls { Edit, Seen }
import test_tabs { css, open_tab }
import server/scenarios { becomes_true, wait }
import ../share/forecast { Quantity }
import ./account { join_by_form, joined }
import ./garden { ask, outlook, plant, the_grower }
import ./main { play }
import ./orders
import ./varieties { Details }

with scenarios, test_tabs

test "a newcomer sees the year before they order, and again before they ask for more" {
  play(() => {
    tab = open_tab("/tulips/{plant(the_grower())}")
    join_by_form(tab, "ann")
    expect tab.texts(css("output .year")) == ["2027"]
    tab.type("How many?", "3 bulbs")
    expect tab.texts(css("output .year")) == ["2028"]
    tab.click("Join the line")
    expect tab.is_visible("You're in line for 3 bulbs, likely in 2028.")

    tab.type("How many more?", "7 bulbs")
    expect tab.texts(css("output .year")) == ["2030"]
    tab.click("Ask for more")
    expect tab.is_visible("You're waiting for 10 of these, and can't ask for more just now.")

    tab.click("My orders")
    expect tab.texts(css(".waiting h2")) == ["Absalon, 3 bulbs", "Absalon, 7 bulbs"]
    expect tab.texts(css(".waiting .year")) == ["2028", "2030"]
    expect tab.texts(css(".waiting .stack > p"))
      == ["You're first in line.", "You're number 2 in line, with 3 bulbs ahead of you."]
  })
}

test "orders are listed with the soonest first, and one with no year comes last" {
  play(() => {
    (grower, ann) = (the_grower(), joined("ann"))
    _ = ask(ann, plant(grower, "Insulinde", bulbs: 2, keep: 2), 1)
    _ = (ask(ann, plant(grower), 3), ask(ann, plant(grower, "Zomerschoon"), 1))
    expect ann.open_tab("/orders").texts(css(".estimate strong"))
      == ["2027", "2028", "No year in sight"]
  })
}

test "a collector takes fewer and then cancels, and the next one watches their year move" {
  play(() => {
    (id, ann, bo) = (plant(the_grower()), joined("ann"), joined("bo"))
    _ = (ask(ann, id, 5), ask(bo, id, 1))
    (anns, bos) = (ann.open_tab("/orders"), bo.open_tab("/orders"))
    anns.click("Take fewer than 5 bulbs of Absalon")
    anns.type("How many?", "2 bulbs")
    anns.click("Save")
    expect becomes_true(5s, () => bos.texts(css(".waiting .year")) == ["2028"])

    anns.click("Cancel 2 bulbs of Absalon")
    anns.click("Keep waiting")
    expect outlook(ann) == ["2 at 1 in 2028"]
    anns.click("Cancel 2 bulbs of Absalon")
    anns.click("Cancel order")
    expect anns.is_visible("You aren't waiting for any bulbs.")
    expect anns.texts(css(".past .badge")) == ["Canceled"]
    expect becomes_true(5s, () => bos.texts(css(".waiting .year")) == ["2027"])
    expect bos.is_visible("2029 when you ordered")
  })
}

test "an order is placed once, whatever the network does" {
  play(() => {
    ann = joined("ann")
    tab = ann.open_tab("/tulips/{plant(the_grower())}")
    tab.set_network(
      each(:lost_request(1), :lost_reply(1), :repeat(5s)),
      only: "/_calls/orders/place",
    )
    tab.click("Join the line")
    wait(45s)
    expect outlook(ann) == ["1 at 1 in 2027"] and tab.is_visible("Ask for more")
  })
}

test "a collector who is overtaken on a slow connection is told their real year" {
  play(() => {
    (id, bo) = (plant(the_grower()), joined("bo"))
    tab = joined("ann").open_tab("/tulips/{id}")
    tab.set_network(:late_request(2s))
    tab.click("Join the line")
    _ = ask(bo, id, 5)
    expect becomes_true(10s, () => tab.is_visible("You're in line for 1 bulb, likely in 2029."))
    expect tab.has_text(css("form"), "You keep your place for 1 bulb.")
  })
}

test "the order form drops a choice that an order from another device has ruled out" {
  play(() => {
    (id, ann) = (plant(the_grower()), joined("ann"))
    tab = ann.open_tab("/tulips/{id}")
    tab.type("How many?", "9 bulbs")
    _ = ask(ann, id, 3)
    wait(5s)
    expect tab.value("How many more?") == "1" and tab.texts(css("output .year")) == ["2028"]
  })
}

test "the order form always shows an order that can be placed, with the year that it would get" (
  chosen: Quantity,
  elsewhere: Quantity,
) {
  play(() => {
    (id, ann) = (plant(the_grower()), joined("ann"))
    tab = ann.open_tab("/tulips/{id}")
    tab.type("How many?", chosen.with_noun("bulb", "bulbs"))
    _ = ask(ann, id, elsewhere)
    wait(5s)
    expect tab.is_visible("Ask for more") == (elsewhere < 10)
    if elsewhere == 10 { return }

    shown = Quantity.of(tab.value("How many more?").to_int() else 0) else panic("nothing is chosen")
    quoted = tab.texts(css("output .year"))[0].to_int()
    expect ann.send(Server.orders.place(id, Seen<Int>.of(elsewhere), shown)).first_estimate
      == quoted
    expect shown == chosen or chosen + elsewhere > 10
  })
}

test "taking fewer is called off once another device has left just one bulb" {
  play(() => {
    ann = joined("ann")
    ticket = ask(ann, plant(the_grower()), 5)
    tab = ann.open_tab("/orders")
    tab.click("Take fewer than 5 bulbs of Absalon")
    ann.send(Server.orders.take_fewer(Seen.of(ticket), 1))
    wait(5s)
    expect not tab.is_visible("Take fewer Absalon")
  })
}

test "a collector is told if the variety closed while their order was on its way" {
  play(() => {
    grower = the_grower()
    id = plant(grower)
    (tab, saved) =
      (joined("ann").open_tab("/tulips/{id}"), grower.send(Server.varieties.details(id)))
    tab.set_network(:late_request(2s))
    tab.click("Join the line")
    _ = grower.send(Server.varieties.update(id, Edit.of(saved, Details {
      ..saved,
      is_open: false,
    })))

    expect becomes_true(10s, () => tab.has_text(css("body"), "Absalon is closed to new orders."))
  })
}
