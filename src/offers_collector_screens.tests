// Offers, through the collector's screens.
import test_tabs { css }
import server/scenarios { wait }
import ./account { signed_in }
import ./garden {
  Shed, after_the_lapse, ann, bo, cy, dig, give_address, no_longer_spare, plant, skip_to,
  the_grower, two_orders_for,
}
import ./main { play }
import ./people { id_of }
import ./offers

with scenarios, test_tabs

test "a collector sees the last day and their address, accepts, and may still sit out" {
  play(() => {
    shed = Shed()
    shed.make_offers()
    expect shed.people[cy].open_tab("/orders").count(css(".offer")) == 0
    tab = shed.people[bo].open_tab("/orders")
    expect tab.has_text(css(".offer"), "The last day to answer is Jul 15, 2027")
    tab.click("Accept 3 bulbs of Absalon")
    expect tab.texts(css("address")) == ["Heereweg 2, Lisse"]
    tab.click("Accept the offer")
    expect tab.is_visible("You've accepted. The grower will confirm your order.")
    expect shed.offers()[bo] == "accepted 2027-07-15"

    // Ann and Cy leave 14, which become 18.
    tab.click("Sit this summer out for 3 bulbs of Absalon")
    expect tab.has_text(css("dialog"), "Your likely year would be 2028.")
    tab.click("Sit out")
    expect shed.offers()[bo] == "sits out 2027" and tab.texts(css(".year")) == ["2028"]
  })
}

test "a collector sees the year that sitting out would give them, and then has it" {
  play(() => {
    shed = Shed()
    shed.make_offers()
    tab = shed.people[ann].open_tab("/orders")
    tab.click("Sit this summer out for 5 bulbs of Absalon")
    expect tab.has_text(css("dialog"), "Your likely year would be 2029.")
    tab.click("Back")
    expect tab.texts(css(".year")) == ["2027"]
    tab.click("Sit this summer out for 5 bulbs of Absalon")
    tab.click("Sit out")
    expect tab.texts(css(".year")) == ["2029"] and tab.is_visible("You're first in line.")
    expect tab.is_visible("You're sitting out 2027, and keep your place.")
    expect tab.count(css(".offer")) == 0 and tab.is_visible("Take fewer than 5 bulbs of Absalon")

    bos = shed.people[bo].open_tab("/tulips/{shed.id}")
    expect bos.texts(css("output .year")) == ["2029"]
    expect bos.texts(css(".summers .sr-only"))[..3] == [
      "2027: 21 dug, 9 sent, 12 replanted",
      "2028: 16 dug, 0 sent, 16 replanted",
      "2029: 21 dug, 5 sent, 16 replanted",
    ]
  })
}

test "a collector is told if sitting out would leave them with no year in sight" {
  play(() => {
    skip_to("2027-07-01T12:00:00Z")
    grower = the_grower()
    id = plant(grower, "Mabel", bulbs: 17, growth: 1.0, is_lifted: true)
    _ = two_orders_for(id)
    expect grower.send(Server.offers.make(id)) == 1
    expect grower.open_tab("/digging").is_visible("Has to wait: bo, 3 bulbs. No year is in sight.")

    tab = signed_in("ann").open_tab("/orders")
    tab.click("Sit this summer out for 5 bulbs of Mabel")
    expect tab.has_text(css("dialog"), "You would have no year in sight.")
    tab.click("Sit out")
    expect tab.texts(css(".estimate > *"))
      == ["No year in sight", "It would take over 30 summers at this pace", "2027 when you ordered"]
    expect signed_in("bo").open_tab("/orders").texts(css(".estimate > *"))
      == ["Likely in summer", "2027"]
  })
}

test "a screen that was drawn on the last day accepts late after midnight" {
  play(() => {
    var shed = Shed()
    shed.make_offers()
    shed.skip_to("2027-07-15T21:58:00Z")
    tab = shed.people[ann].open_tab("/orders")
    tab.click("Accept 5 bulbs of Absalon")
    skip_to("2027-07-15T22:01:00Z")
    if each(false, true) {
      // Someone else's change redraws the screen under the dialog.
      shed.accept(bo)
      wait(5s)
      expect tab.has_text(css(".offer"), "went by")
    }

    tab.click("Accept the offer")
    expect tab.is_visible("You've accepted. The grower will confirm your order.")
    expect shed.offers()[ann] == "accepted late, lapsed 2027"
  })
}

test "a collector accepts late, and has no such button once they choose to sit out" {
  play(() => {
    shed = after_the_lapse()
    tab = shed.people[ann].open_tab("/orders")
    expect tab.is_visible("You're sitting out 2027, and keep your place.")
    expect tab.is_visible("The last day to answer your offer went by.")
    expect tab.texts(css(".offer button")) == ["Accept late"]
      and tab.texts(css(".year")) == ["2029"]
    tab.click("Accept late 5 bulbs of Absalon")
    expect tab.texts(css("address")) == ["Heereweg 1, Lisse"]
    tab.click("Accept the offer")
    expect tab.is_visible("You've accepted. The grower will confirm your order.")
    expect not tab.has_text(css("body"), "sitting out") and tab.texts(css(".year")) == ["2027"]

    tab.click("Sit this summer out for 5 bulbs of Absalon")
    expect tab.has_text(css("dialog"), "Your likely year would be 2029.")
    tab.click("Sit out")
    shed.sit_out(bo)
    for who in [ann, bo] {
      theirs = shed.people[who].open_tab("/orders")
      expect theirs.is_visible("You're sitting out 2027, and keep your place.")
      expect theirs.count(css(".offer")) == 0
    }
  })
}

test "a collector who can't accept late is told why, and goes on sitting out" {
  play(() => {
    shed = after_the_lapse()
    tab = shed.people[ann].open_tab("/orders")
    tab.click("Accept late 5 bulbs of Absalon")
    shed.make_offers()
    tab.click("Accept the offer")
    expect tab.has_text(css("dialog"), no_longer_spare)
    tab.click("Back")
    give_address(shed.people[ann], "")
    tab.reload()
    tab.click("Accept late 5 bulbs of Absalon")
    expect tab.is_disabled("Accept the offer")
    expect shed.offers()[ann] == "sits out 2027, lapsed 2027"
  })
}

test "whoever has no address is asked for one first, even if they've been made a grower" {
  play(() => {
    shed = Shed()
    shed.make_offers()
    give_address(shed.people[bo], "")
    if each(false, true) {
      _ = shed.grower.send(Server.people.set_role(id_of(shed.grower, "bo"), :grower))
    }

    tab = shed.people[bo].open_tab("/")
    tab.click("My orders")
    tab.click("Accept 3 bulbs of Absalon")
    expect tab.is_disabled("Accept the offer")
    tab.click(css("dialog a"))
    tab.type("Postal address", "Kanaalstraat 22")
    tab.click("Save")
    tab.click("My orders")
    tab.click("Accept 3 bulbs of Absalon")
    tab.click("Accept the offer")
    expect shed.offers()[bo] == "accepted 2027-07-15"

    growers = shed.grower.open_tab("/account")
    expect not growers.is_visible("My orders") and not growers.is_visible("Postal address")
  })
}

test "a year that changes while the question is open stops the answer" {
  play(() => {
    shed = Shed()
    shed.make_offers()
    tab = shed.people[ann].open_tab("/orders")
    tab.click("Sit this summer out for 5 bulbs of Absalon")
    dig(shed.grower, shed.id, 30)
    wait(5s)
    tab.click("Sit out")
    expect shed.offers()[ann] == "open 2027-07-15"
    tab.click("Sit this summer out for 5 bulbs of Absalon")
    expect tab.has_text(css("dialog"), "Your likely year would be 2028.")
    tab.click("Sit out")
    expect shed.offers()[ann] == "sits out 2027"
  })
}

test "an offer and each of its answers fit on a phone" {
  set_time_limit(2m)
  play(() => {
    var shed = Shed()
    shed.make_offers()
    shed.sit_out(ann)
    shed.accept(bo)
    shed.make_offers()
    if each(false, true) { shed.skip_to("2027-07-20T12:00:00Z") }
    for who in [ann, bo, cy] {
      tab = shed.people[who].open_tab("/orders")
      tab.resize(390, 800)
      expect not tab.overflows_horizontally(css(".waiting .stack, html"))
    }
  })
}
