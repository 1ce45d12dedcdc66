// The catalog, and each variety's own screen.
import test_tabs { css }
import server/scenarios { anonymous }
import ./account { joined }
import ./garden { ask, plant, skip_to, the_grower }
import ./main { play }
import ./varieties { Details }

with scenarios

test "a collector sees the varieties by name, and a visitor doesn't see them" {
  play(() => {
    grower = the_grower()
    for name in ["Zomerschoon", "absalon", "Insulinde"] { _ = plant(grower, name) }
    listings = joined("ann").send(Server.catalog.list())
    expect listings.map(it => Text(it.profile.name)) == ["absalon", "Insulinde", "Zomerschoon"]
    expect anonymous().send(Server.catalog.list()) fails e and e.kind is :signed_out
  })
}

test "a collector searches the varieties, and isn't offered the grower's tools" with test_tabs {
  play(() => {
    grower = the_grower()
    _ = (plant(grower), plant(grower, "Insulinde", bulbs: 2, keep: 2))
    tab = joined("ann").open_tab("/")
    expect tab.texts(css(".outlook")) == ["Order now for 2027", "No year in sight"]
    expect not tab.is_visible("List a variety") and not tab.is_visible("People")
    tab.type("Search", "insu")
    expect tab.texts(css(".catalog h2")) == ["Insulinde"]
  })
}

test "a search also finds a variety by its group, or the color of its petals or flame"
    with test_tabs {
  play(() => {
    skip_to("2027-07-01T12:00:00Z")
    for profile in [
      Profile { name: "Absalon", group: :broken, petal: :yellow, flame: :mahogany },
      Profile { name: "Amazone", group: :parrot, petal: :yellow, flame: none },
    ] {
      listed = Details { profile, bulbs: 10, keep: 12, growth: 1.35 }
      _ = the_grower().send(Server.varieties.add(listed, :planted))
    }

    tab = joined("ann").open_tab("/")
    for (search, found) in [
      ("yellow", "Absalon, Amazone"),
      ("MAHOGANY", "Absalon"),
      ("parrot", "Amazone"),
      ("green", ""),
    ] {
      tab.type("Search", search)
      expect tab.texts(css(".catalog h2")).join(", ") == found
      expect tab.is_visible("No variety matches that.") == found.is_empty()
    }
  })
}

test "thirty varieties are all in the catalog, and all under Digging" with test_tabs {
  play(() => {
    skip_to("2027-07-15T12:00:00Z")
    (grower, names) = (the_grower(), List.filled_by(30, i => Text("Tulip {i.zero_pad(2)}")))
    for name in names { _ = plant(grower, name) }
    expect joined("ann").open_tab("/").texts(css(".catalog h2")) == names
    expect grower.open_tab("/digging").texts(css(".plots h2")) == names
  })
}

test "a variety's screen has its figures, and a bar for each summer" with test_tabs {
  play(() => {
    (id, ann, bo) = (plant(the_grower()), joined("ann"), joined("bo"))
    _ = (ask(ann, id, 3), ask(ann, id, 2), ask(bo, id, 4), ask(joined("cy"), id, 8))
    tab = bo.open_tab("/")
    tab.click("Absalon")
    expect tab.texts(css(".stats dd")) == ["10", "12", "×1.35"]
    expect tab.texts(css(".summers .sr-only")) == [
      "2027: 13 dug, 0 sent, 13 replanted",
      "2028: 17 dug, 5 sent, 12 replanted",
      "2029: 16 dug, 4 sent, 12 replanted",
      "2030: 16 dug, 0 sent, 16 replanted",
      "2031: 21 dug, 8 sent, 13 replanted",
    ]
    expect tab.texts(css(".bar .dug")) == ["13", "17", "16", "16", "21"]
    expect tab.texts(css(".bar .sent")) == ["5", "4", "8"]
    expect tab.texts(css(".summers .own .label")) == ["2029"]

    // The last bar is the tallest, so its parts are 8, 13 and 12 out of 21.
    for (part, size) in [("sent", "38"), ("replanted", "61.9%"), ("keep", "57.1%")] {
      expect tab.attribute(css(".summers li:last-child .{part}"), "style")?.contains(size) == true
    }
  })
}

test "the line has names for the grower, and none for a collector" with test_tabs {
  play(() => {
    (grower, ann, bo) = (the_grower(), joined("ann"), joined("bo"))
    id = plant(grower)
    _ = (ask(ann, id, 1), ask(bo, plant(grower, "Insulinde"), 9), ask(bo, id, 5))
    (bos, growers) = (bo.open_tab("/tulips/{id}"), grower.open_tab("/tulips/{id}"))
    expect bos.texts(css(".line tbody tr > *"))
      == ["1. A collector", "Mar 1, 2027", "1", "2027", "2. You", "Mar 1, 2027", "5", "2029"]
    expect growers.texts(css(".line tbody tr > :first-child")) == ["1. ann", "2. bo"]
    expect growers.is_visible("Edit") and not bos.is_visible("Edit")
  })
}

test "a variety with no bulbs and no line still has a screen" with test_tabs {
  play(() => {
    tab = joined("ann").open_tab("/tulips/{plant(the_grower(), bulbs: 0, keep: 0)}")
    expect tab.texts(css(".bar .dug")) == ["0", "0", "0", "0"]
    expect tab.is_visible("Nobody is waiting.")
    expect tab.has_text(css(".alert"), "doesn't gain a whole bulb in a year")
    tab.visit("/tulips/unknown")
    expect tab.is_visible("That variety isn't listed.")
  })
}

test "once a summer has passed, the catalog and the chart start from the next" with test_tabs {
  play(() => {
    _ = plant(the_grower())
    skip_to("2027-10-01T12:00:00Z")
    tab = the_grower().open_tab("/")
    expect tab.texts(css(".outlook")) == ["Order now for 2028"]
    tab.click("Absalon")
    expect tab.texts(css(".summers .sr-only"))[0] == "2028: 13 dug, 0 sent, 13 replanted"
  })
}
