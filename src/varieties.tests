// Listing, editing and removing a variety.
import test_tabs { BrowserTab, css }
import server/scenarios
import ./account { joined, signed_in }
import ./catalog
import ./garden { ask, dig, outlook, plant, skip_to, tally, the_grower }
import ./main { play }

with scenarios

test "two varieties can't share a name" {
  play(() => {
    grower = the_grower()
    (_, id) = (plant(grower), plant(grower, "Insulinde"))
    expect plant(grower, " ABSALON") fails e and e.message == "You already list Absalon."
    saved = grower.send(Server.varieties.details(id))
    renaming = Edit.of(saved, Details { ..saved, profile: Profile { name: "Absalon" } })
    expect grower.send(Server.varieties.update(id, renaming)) fails e
      and e.message == "You already list Absalon."
  })
}

test "a listing's number of bulbs can be edited until they've been counted" {
  play(() => {
    (grower, is_lifted) = (the_grower(), each(false, true))
    id = plant(grower, is_lifted: is_lifted)
    saved = grower.send(Server.varieties.details(id))
    editing = Server.varieties.update(id, Edit.of(saved, Details { ..saved, bulbs: 11 }))
    expect (grower.send(editing) fails _) == is_lifted
    expect grower.send(Server.varieties.details(id)).bulbs == (if is_lifted { 10 } else { 11 })
  })
}

test "last year's lifted bulbs are in the ground by now, so their number can be edited" {
  play(() => {
    id = plant(the_grower(), is_lifted: true)
    skip_to("2028-03-01T12:00:00Z")
    grower = the_grower()
    saved = grower.send(Server.varieties.details(id))
    _ = grower.send(Server.varieties.update(id, Edit.of(saved, Details { ..saved, bulbs: 8 })))
    expect tally(grower, id).bed == Bed { bulbs: 8, keep: 12, growth: 1.35, summer: 2028 }
    dig(grower, id, 11)
    expect tally(grower, id).harvest == Harvest { year: 2028, planted: 8, counted: 11 }
  })
}

test "a collector can't list, edit or remove a variety" {
  play(() => {
    (grower, ann) = (the_grower(), joined("ann"))
    id = plant(grower)
    saved = grower.send(Server.varieties.details(id))
    editing = Server.varieties.update(id, Edit.of(saved, Details { ..saved, keep: 0 }))
    expect plant(ann, "Viceroy") fails e and e.kind is :forbidden
    expect ann.send(editing) fails e and e.kind is :forbidden
    expect ann.send(Server.varieties.remove(id, Seen.of(saved))) fails e and e.kind is :forbidden
  })
}

// ## Through the page

test "the grower lists a variety, and is told what's wrong with a number" with test_tabs {
  play(() => {
    tab = the_grower().open_tab("/")
    expect tab.is_visible("No varieties have been listed yet.")
    tab.click("List a variety")
    tab.type("Name", "Absalon")
    tab.type("Year introduced", "1780")
    tab.type("Petals", "yellow")
    tab.type("Flame", "mahogany")
    tab.type("Bulbs you have", "10")
    tab.type("Number to keep", "13")
    tab.type("Multiplies by", "35")
    tab.click("List it")
    expect tab.is_visible("Enter a number from 0.5 to 5, such as 1.4.")

    tab.type("Multiplies by", "1.35")
    tab.click("List it")
    tab.click("Tulips")
    expect tab.texts(css(".catalog p")) == ["Broken, 1780", "Order now for 2028"]
    expect tab.count(css(".petal[fill='#f2c53d']")) == 5
    expect tab.count(css(".flame[fill='#5e2420']")) == 5
  })
}

// Returns the new variety's id.
fn list_by_form(tab: BrowserTab, whereabouts: Str?) -> Text {
  tab.type("Name", "Absalon")
  tab.type("Bulbs you have", "20")
  tab.type("Number to keep", "20")
  tab.type("Multiplies by", "1.5")
  if whereabouts is some(choice) { tab.type("Where are the bulbs now?", choice) }
  tab.click("List it")
  copy the_grower().send(Server.catalog.list())[0].id
}

test "bulbs that are planted in September can be listed for next summer" with test_tabs {
  play(() => {
    skip_to("2027-09-20T12:00:00Z")
    (tab, ann) = (the_grower().open_tab("/tulips/new"), joined("ann"))
    id = list_by_form(tab, "In the ground, to be dug in summer 2028")
    tab.click("Digging")
    expect tab.is_visible("In the ground until summer 2028")
    _ = ask(ann, id, 5)
    expect outlook(ann) == ["5 at 1 in 2028"]
    skip_to("2027-10-01T12:00:00Z")
    expect outlook(ann) == ["5 at 1 in 2028"]
  })
}

test "in September, a new variety is still for this summer unless she says so" with test_tabs {
  play(() => {
    skip_to("2027-09-20T12:00:00Z")
    (tab, ann) = (the_grower().open_tab("/tulips/new"), joined("ann"))
    _ = ask(ann, list_by_form(tab, none), 5)
    expect outlook(ann) == ["5 at 1 in 2027"]
  })
}

test "all year round, she can choose any summer that's to come, and that's the one promised"
    with test_tabs {
  set_time_limit(2m)
  (month, is_last) = (each(1..=12), each(false, true))
  summers: List<Int> = if month < 10 { [2028, 2029] } else { [2029] }
  labels = summers.map(summer => Text("In the ground, to be dug in summer {summer}"))
  chosen = if is_last { summers.size - 1 } else { 0 }
  play(() => {
    skip_to("2028-{month.zero_pad(2)}-01T12:00:00Z")
    tab = the_grower().open_tab("/tulips/new")
    expect tab.texts(css("option")).filter(it => it.starts_with("In the ground")) == labels
    _ = ask(joined("ann"), list_by_form(tab, labels[chosen]), 5)
    expect outlook(signed_in("ann")) == ["5 at 1 in {summers[chosen]}"]
    skip_to("{summers[chosen]}-09-30T12:00:00Z")
    expect outlook(signed_in("ann")) == ["5 at 1 in {summers[chosen]}"]
  })
}

test "a form that's sent as September ends doesn't list bulbs for the summer that has gone"
    with test_tabs {
  play(() => {
    skip_to("2027-09-30T21:59:00Z")
    tab = the_grower().open_tab("/tulips/new")
    skip_to("2027-09-30T22:01:00Z")
    id = list_by_form(tab, "In the ground, to be dug in summer {each(2027, 2028)}")
    expect tally(the_grower(), id).bed.summer == 2028
  })
}

test "bulbs that have been dug are listed as this year's count" with test_tabs {
  play(() => {
    id = list_by_form(the_grower().open_tab("/tulips/new"), "Already dug and counted this year")
    expect tally(the_grower(), id).bed
      == Bed { bulbs: 20, keep: 20, growth: 1.5, summer: 2027, is_lifted: true }
  })
}

test "the grower closes a variety, and then removes it" with test_tabs {
  play(() => {
    grower = the_grower()
    editor = "/tulips/{plant(grower)}/edit"
    tab = grower.open_tab(editor)
    tab.click("Open to new orders")
    tab.click("Save")
    expect tab.is_visible("Closed to new orders")
    tab.visit(editor)
    tab.click("Remove")
    tab.click("Remove it")
    expect tab.is_visible("No varieties have been listed yet.")
  })
}

test "the grower sees what new numbers would do to the line before she saves them" with test_tabs {
  play(() => {
    (id, ann) = (plant(the_grower()), joined("ann"))
    _ = (ask(ann, id, 1), ask(ann, id, 2), ask(ann, id, 1))
    tab = the_grower().open_tab("/tulips/{id}/edit")
    expect tab.is_visible("Nobody's year changes.")
    tab.type("Number to keep", "9")
    expect tab.is_visible("2 orders would be filled sooner, and 0 later.")
    expect tab.texts(css(".bar .dug")) == ["13", "12", "16", "21"]
    tab.type("Number to keep", "13")
    expect tab.is_visible("0 orders would be filled sooner, and 1 later.")
  })
}
