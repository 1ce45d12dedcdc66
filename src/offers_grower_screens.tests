// Offers, through the grower's screens.
import test_tabs { BrowserTab, css }
import server/scenarios { wait }
import ./garden { Shed, after_the_lapse, ann, bo, cy }
import ./main { play }

with scenarios, test_tabs

fn notes(tab: BrowserTab) -> List<Text> { tab.texts(css(".offer-note")) }

fn ready_to_confirm(tab: BrowserTab) -> Text { tab.texts(css(".season dd"))[2] }

test "the grower makes offers, and confirms them once they've been accepted" {
  play(() => {
    shed = Shed()
    tab = shed.grower.open_tab("/digging")
    tab.click("Make offers of Absalon")
    expect tab.is_visible("2 offers made.")
    expect notes(tab) == List.filled(2, "No answer yet. Last day Jul 15, 2027")
    tab.click("Make offers of Absalon")
    expect tab.is_visible("There are no new offers to make.")

    shed.accept(bo)
    tab.reload()
    expect notes(tab)[1] == "Accepted. Last day Jul 15, 2027"
    expect ready_to_confirm(tab) == "0" and tab.count(css(".sharing li button")) == 0
    shed.accept(ann)
    tab.reload()
    expect ready_to_confirm(tab) == "2"
    tab.click("Confirm all 2 for Absalon")
    tab.click("Set them aside")
    expect shed.bulbs() == 13
  })
}

test "Digging passes over an order that sits out, and stops at one that's unanswered" {
  play(() => {
    shed = Shed()
    shed.make_offers()
    shed.sit_out(ann)
    shed.make_offers()
    for who in [bo, cy] { shed.accept(who) }
    tab = shed.grower.open_tab("/digging")
    expect notes(tab)[0] == "Sits out 2027" and ready_to_confirm(tab) == "2"
    expect tab.count(css(".sharing li button")) == 1
    expect tab.is_visible("Confirm bo, 3 bulbs of Absalon")
    tab.click("Confirm all 2 for Absalon")
    expect tab.is_visible("bo, 3 bulbs; cy, 2 bulbs. That leaves you 16 bulbs.")
    tab.click("Set them aside")
    expect shed.offers() == ["sits out 2027", "open 2027-07-15"]
  })
}

test "before she plants, the grower is told how many offers will go" {
  play(() => {
    shed = Shed()
    shed.make_offers()
    shed.sit_out(ann)
    shed.accept(bo)
    tab = shed.grower.open_tab("/digging")
    tab.click("Mark as planted: Absalon")
    expect tab.is_visible(
      "1 offer will be withdrawn. 3 orders that you could send would wait another year."
    )

    // More offers are made while she's reading that.
    shed.make_offers()
    wait(5s)
    tab.click("Plant anyway")
    expect tab.has_text(css("body"), "The offers have changed.")
    tab.click("Mark as planted: Absalon")
    expect tab.has_text(css("dialog"), "3 offers will be withdrawn.")
    tab.click("Plant anyway")
    expect shed.offers() == ["sits out 2027", "-", "-", "-"]
  })
}

test "the line shows the grower each answer and lapse, and a collector only who sits out" {
  play(() => {
    var shed = Shed()
    shed.make_offers()
    shed.accept(bo)
    shed.skip_to("2027-07-15T22:01:00Z")
    expect notes(shed.grower.open_tab("/tulips/{shed.id}"))
      == ["Sits out 2027", "Offer lapsed in 2027", "Accepted. Last day Jul 15, 2027"]
    expect notes(shed.people[cy].open_tab("/tulips/{shed.id}")) == ["Sits out 2027"]
    expect shed.grower.open_tab("/tulips/{shed.id}/edit").is_visible("Nobody's year changes.")
  })
}

test "the grower sees a late acceptance with its lapse and no last day, and confirms it first" {
  play(() => {
    shed = after_the_lapse()
    shed.accept(ann)
    expected: List<Text> = [
      "Accepted late",
      "Offer lapsed in 2027",
      "Accepted. Last day Jul 15, 2027",
    ]
    expect notes(shed.grower.open_tab("/tulips/{shed.id}")) == expected
    expect notes(shed.people[bo].open_tab("/tulips/{shed.id}")).is_empty()
    tab = shed.grower.open_tab("/digging")
    expect notes(tab) == expected and ready_to_confirm(tab) == "2"
    expect tab.is_visible("Confirm ann, 5 bulbs of Absalon")
    tab.click("Confirm all 2 for Absalon")
    tab.click("Set them aside")
    expect shed.bulbs() == 13
  })
}
