// Counting, confirming and planting, through the grower's Digging screen.
import calls { Seen }
import test_tabs { BrowserTab, css }
import server/scenarios { becomes_true }
import ./account { joined, signed_in }
import ./garden { ask, outlook, plant, plant_again, skip_to, tally, the_grower }
import ./main { play }
import ./orders

with scenarios, test_tabs

fn enter_count(tab: BrowserTab, counted: Str) {
  tab.type("Bulbs dug of Absalon", counted)
  tab.click("Save count of Absalon")
}

test "if the counts are as expected, each order is sent in the year that it was given" {
  play(() => {
    (id, ann, bo) = (plant(the_grower()), joined("ann"), joined("bo"))
    _ = (ask(ann, id, 3), ask(bo, id, 2), ask(ann, id, 4), plant(the_grower(), "Insulinde"))
    expect outlook(ann) == ["3 at 1 in 2028", "4 at 3 in 2029"]

    first = the_grower().open_tab("/digging")
    expect first.texts(css(".plots hgroup p"))[0] == "10 planted, 13 expected, 12 to keep"
    enter_count(first, "13")
    expect first.texts(css(".sharing p"))
      == ["1 bulb to spare", "Has to wait: ann, 3 bulbs. Likely in 2028."]
    first.click("Mark as planted: Absalon")
    expect first.is_visible("In the ground until summer 2028")
    first.close()

    skip_to("2028-07-01T12:00:00Z")
    tab = the_grower().open_tab("/digging", browser: "shed")
    enter_count(tab, "17")
    expect tab.texts(css(".sharing li > div")) == ["1. ann, 3 bulbs", "2. bo, 2 bulbs"]
    expect tab.texts(css(".season dd")) == ["1 of 2", "3", "2", "0"]
    tab.click("Confirm all 2 for Absalon")
    expect tab.is_visible("ann, 3 bulbs; bo, 2 bulbs. That leaves you 12 bulbs.")
    tab.click("Set them aside")
    expect tab.texts(css(".season dd")) == ["1 of 2", "1", "0", "5"]
    expect tab.is_visible("17 counted, 5 handed over, 12 to keep")
    expect tab.texts(css(".sharing p"))
      == ["No bulbs to spare", "Has to wait: ann, 4 bulbs. Likely in 2029."]
    expect outlook(signed_in("ann")) == ["3 confirmed", "4 at 1 in 2029"]
  })
}

test "a count is early until June, and its bulbs are in the shed until they're planted" {
  play(() => {
    early = "It's early for digging. A count that you enter now stands for this summer's."
    skip_to("2027-05-31T12:00:00Z")
    grower = the_grower()
    id = plant(grower)
    tab = grower.open_tab("/digging")
    expect tab.is_visible(early)
    skip_to("2027-06-01T12:00:00Z")
    tab.reload()
    expect not tab.is_visible(early)

    enter_count(tab, "21")
    tab.visit("/tulips/{id}/edit")
    tab.type("Bulbs you have", "20")
    tab.type("Number to keep", "13")
    tab.click("Save")
    expect tab.is_visible("These bulbs have been counted. Correct the count under Digging.")
    tab.visit("/tulips/{id}")
    expect tab.texts(css(".stats dt, .stats dd"))[..4] == ["In the shed", "21", "To keep", "12"]

    plant_again(grower, id)
    tab.reload()
    expect tab.texts(css(".stats dt, .stats dd"))[..2] == ["In the ground", "21"]
  })
}

test "a mistyped count is explained, corrected and undone" {
  play(() => {
    _ = ask(joined("ann"), plant(the_grower(), bulbs: 20), 1)
    tab = the_grower().open_tab("/digging")
    expect tab.texts(css(".season dd")) == ["0 of 1", "1", "0", "0"]
    enter_count(tab, "-3")
    expect tab.is_visible("Enter a whole number from 0 to 100,000.")
    enter_count(tab, "90")
    tab.click("More for Absalon")
    tab.click("Correct the count")
    enter_count(tab, "9")
    expect tab.is_visible("3 bulbs short of the number to keep")
    tab.click("More for Absalon")
    tab.click("Undo the count")
    expect tab.is_visible("20 planted, 27 expected, 12 to keep")
  })
}

test "the grower confirms one order, and is warned before she plants what the next could have" {
  play(() => {
    (id, ann) = (plant(the_grower(), bulbs: 20, is_lifted: true), joined("ann"))
    _ = (ask(ann, id, 3), ask(ann, id, 2))
    tab = the_grower().open_tab("/digging")
    tab.set_network(:lost_reply(1), only: "/_calls/handovers/confirm")
    tab.click("Confirm ann, 3 bulbs of Absalon")
    tab.click("Set them aside")
    expect becomes_true(30s, () => tab.is_visible("1 order confirmed, and ready to pack."))
    tab.click("Mark as planted: Absalon")
    expect tab.is_visible("1 order that you could send would wait another year.")
    tab.click("Plant anyway")
    expect outlook(ann) == ["3 confirmed", "2 at 1 in 2028"]
    expect tally(the_grower(), id).bed.bulbs == 17
  })
}

test "the grower is told if an order was canceled as she confirmed it" {
  play(() => {
    ann = joined("ann")
    ticket = ask(ann, plant(the_grower(), bulbs: 20, is_lifted: true), 3)
    tab = the_grower().open_tab("/digging")
    tab.set_network(:late_request(2s))
    tab.click("Confirm ann, 3 bulbs of Absalon")
    tab.click("Set them aside")
    ann.send(Server.orders.cancel(Seen.of(ticket)))
    expect becomes_true(10s, () => tab.has_text(css("body"), "That order has been canceled."))
  })
}
