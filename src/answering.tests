// Offers, through the collector's screens.
import test_tabs { css }
import server/scenarios { wait }
import ./garden { dig, give_address, skip_to }
import ./main { play }
import ./offers { Shed, ann, bo, cy }
import ./people { id_of }

with scenarios, test_tabs

test "a collector sees the last day and their address, accepts, and may still sit out" {
  play(() => {
    shed = Shed()
    shed.make_offers()
    expect shed.people[cy].open_tab("/orders").count(css(".offer")) == 0
    tab = shed.people[bo].open_tab("/orders")
    expect tab.has_text(css(".offer"), "The last day to answer is Jul 15, 2027")
    tab.click("Accept 3 bulbs of Absalon")
    expect tab.texts(css("address")) == ["Heereweg 2, Lisse"]
    tab.click("Accept the offer")
    expect tab.is_visible("You've accepted. The grower will confirm your order.")
    expect shed.offers()[bo] == "accepted 2027-07-15"

    // Ann and Cy leave 14, which become 18.
    tab.click("Sit this summer out for 3 bulbs of Absalon")
    expect tab.has_text(css("dialog"), "Your likely year would be 2028.")
    tab.click("Sit out")
    expect shed.offers()[bo] == "sits out 2027" and tab.texts(css(".year")) == ["2028"]
  })
}

test "a collector sees the year that sitting out would give them, and then has it" {
  play(() => {
    shed = Shed()
    shed.make_offers()
    tab = shed.people[ann].open_tab("/orders")
    tab.click("Sit this summer out for 5 bulbs of Absalon")
    expect tab.has_text(css("dialog"), "Your likely year would be 2029.")
    tab.click("Back")
    expect tab.texts(css(".year")) == ["2027"]
    tab.click("Sit this summer out for 5 bulbs of Absalon")
    tab.click("Sit out")
    expect tab.texts(css(".year")) == ["2029"] and tab.is_visible("You're first in line.")
    expect tab.is_visible("You're sitting out 2027, and keep your place.")
    expect tab.count(css(".offer")) == 0 and tab.is_visible("Take fewer than 5 bulbs of Absalon")

    bos = shed.people[bo].open_tab("/tulips/{shed.id}")
    expect bos.texts(css("output .year")) == ["2029"]
    expect bos.texts(css(".summers .sr-only"))[..3] == [
      "2027: 21 dug, 9 sent, 12 replanted",
      "2028: 16 dug, 0 sent, 16 replanted",
      "2029: 21 dug, 5 sent, 16 replanted",
    ]
  })
}

test "a screen that was drawn on the last day accepts late after midnight" {
  play(() => {
    var shed = Shed()
    shed.make_offers()
    shed.skip_to("2027-07-15T21:58:00Z")
    tab = shed.people[ann].open_tab("/orders")
    tab.click("Accept 5 bulbs of Absalon")
    skip_to("2027-07-15T22:01:00Z")
    tab.click("Accept the offer")
    expect tab.is_visible("You've accepted. The grower will confirm your order.")
    expect shed.offers()[ann] == "accepted late, lapsed 2027"
  })
}

test "whoever has no address is asked for one first, even if they've been made a grower" {
  play(() => {
    shed = Shed()
    shed.make_offers()
    give_address(shed.people[bo], "")
    if each(false, true) {
      _ = shed.grower.send(Server.people.set_role(id_of(shed.grower, "bo"), :grower))
    }

    tab = shed.people[bo].open_tab("/")
    tab.click("My orders")
    tab.click("Accept 3 bulbs of Absalon")
    expect tab.is_disabled("Accept the offer")
    tab.click(css("dialog a"))
    tab.type("Postal address", "Kanaalstraat 22")
    tab.click("Save")
    tab.click("My orders")
    tab.click("Accept 3 bulbs of Absalon")
    tab.click("Accept the offer")
    expect shed.offers()[bo] == "accepted 2027-07-15"

    growers = shed.grower.open_tab("/account")
    expect not growers.is_visible("My orders") and not growers.is_visible("Postal address")
  })
}

test "a year that changes while the question is open stops the answer" {
  play(() => {
    shed = Shed()
    shed.make_offers()
    tab = shed.people[ann].open_tab("/orders")
    tab.click("Sit this summer out for 5 bulbs of Absalon")
    dig(shed.grower, shed.id, 30)
    wait(5s)
    tab.click("Sit out")
    expect shed.offers()[ann] == "open 2027-07-15"
    tab.click("Sit this summer out for 5 bulbs of Absalon")
    expect tab.has_text(css("dialog"), "Your likely year would be 2028.")
    tab.click("Sit out")
    expect shed.offers()[ann] == "sits out 2027"
  })
}

test "an offer and each of its answers fit on a phone" {
  set_time_limit(2m)
  play(() => {
    shed = Shed()
    shed.make_offers()
    shed.sit_out(ann)
    shed.accept(bo)
    shed.make_offers()
    for who in [ann, bo, cy] {
      tab = shed.people[who].open_tab("/orders")
      tab.resize(390, 800)
      expect not tab.overflows_horizontally(css(".waiting .stack, html"))
    }
  })
}
