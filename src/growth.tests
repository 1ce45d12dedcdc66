// The growth figures under "The real counts".
import test_tabs { BrowserTab, css }
import server/scenarios { TestClient }
import ../share/bed { Whereabouts }
import ../share/tulip { Profile }
import ./account { joined }
import ./garden {
  ask, dig, plant, plant_again, serve, set_bulbs, skip_to, tally, the_grower, undo_dig,
}
import ./main { play }
import ./varieties { Details }
import ./variety { Harvest }

with scenarios, test_tabs

fn count_on(day: Str, id: Str, counted: Int) {
  skip_to("{day}T12:00:00Z")
  dig(the_grower(), id, counted)
}

// The table's rows, with the earliest first, and then the overall figure if there is one.
fn figures(id: Str) -> List<Text> {
  tab = the_grower().open_tab("/tulips/{id}")
  cells = tab.texts(css(".harvests tbody tr > *"))
  rows = List.filled_by(cells.size / 5, row => cells[row * 5..row * 5 + 5].join("|"))
  rows.reversed() + overall(tab)
}

fn overall(tab: BrowserTab) -> List<Text> {
  tab.texts(css("hgroup p")).filter(it => it.starts_with("So far"))
}

test "the real counts show how much a variety has multiplied" {
  play(() => {
    id = plant(the_grower(), bulbs: 15, is_lifted: true)
    serve(the_grower(), [ask(joined("ann"), id, 3)])
    for (year, counted) in [(2028, 20), (2029, 21)] {
      skip_to("{year}-07-01T12:00:00Z")
      dig(the_grower(), id, counted)
    }

    tab = the_grower().open_tab("/tulips/{id}")
    expect tab.texts(css(".harvests tbody tr > *")).join("|")
      == "2029|20|21|×1.05|0|2028|12|20|×1.66|0|2027||15||3"

    // That's 41 bulbs from 32. The first count had no planting to compare with.
    expect tab.is_visible("So far it has multiplied ×1.28 a year.")
  })
}

test "two years' growth isn't shown as one year's" {
  play(() => {
    skip_to("2027-07-01T12:00:00Z")
    id = plant(the_grower(), bulbs: 100, growth: 1.5, is_lifted: true)
    count_on("2029-07-01", id, 225)
    expect figures(id) == ["2027||100||0", "2029|100|225||0"]

    // This is just what earlier releases saved, so their counts lose the figure too.
    expect tally(the_grower(), id).harvest == Harvest { year: 2029, planted: 100, counted: 225 }
  })
}

test "the count after a missed summer has no figure, and is left out of the overall one" {
  play(() => {
    id = plant(the_grower())
    for (year, counted) in [(2027, 13), (2029, 24), (2030, 36)] {
      count_on("{year}-07-01", id, counted)
    }

    expect figures(id) == [
      "2027|10|13|×1.30|0",
      "2029|13|24||0",
      "2030|24|36|×1.50|0",
      "So far it has multiplied ×1.44 a year.",
    ]
  })
}

test "a first count that's a summer late has no figure" {
  play(() => {
    id = plant(the_grower())
    count_on("2028-07-01", id, 18)
    expect figures(id) == ["2028|10|18||0"]
  })
}

test "a first count that's late in its own year has one" {
  play(() => {
    id = plant(the_grower())
    count_on("2027-11-15", id, 13)
    expect figures(id) == ["2027|10|13|×1.30|0", "So far it has multiplied ×1.30 a year."]
  })
}

// What the grower does about a bed in one year. The first three leave it with no count.
type Care = nothing | edit_number | count_and_undo | count | correct | count_afresh | replant

// Returns whether the year has a count.
fn tend(grower: TestClient, id: Str, care: Care, bulbs: Int) -> Bool {
  if care is :edit_number { set_bulbs(grower, id, bulbs) }
  if care is :count_and_undo | :correct | :count_afresh { dig(grower, id, bulbs + 1) }
  if care is :count_and_undo | :count_afresh { undo_dig(grower, id) }

  if care is :nothing | :edit_number | :count_and_undo { return false }
  dig(grower, id, bulbs)
  if care is :replant { plant_again(grower, id) }

  true
}

// A real bed, whose bulbs double every summer whether or not they're counted. `uncounted` is how
// many summers they've had since the last count, and `figures` is what its counts should show.
data Doubling {
  id: Text,
  cares: List<Care>,
  bulbs: Int = 10,
  uncounted: Int = 0,
  figures: List<Text>,
}

// Any figure but ×2.00 would mislead her. There's a bed for each way to spend the first two years.
test "every figure is one summer's growth, and each count of one summer's growth has its figure" {
  set_time_limit(2m)
  (whereabouts, month, first_summer) = each(
    (Whereabouts.planted, "07", 2027),
    (Whereabouts.planted, "10", 2028),
    (Whereabouts.planted_for_next_year, "07", 2028),
    (Whereabouts.lifted, "07", 2028),
  )

  play(() => {
    skip_to("2027-{month}-01T12:00:00Z")
    (grower, is_lifted) = (the_grower(), whereabouts is :lifted)
    var beds = List<Doubling>()
    for first in Care.all {
      for second in Care.all {
        profile = Profile { name: "{first.name}, {second.name}" }
        listed = Details { profile, bulbs: 10, keep: 12, growth: 1.35 }
        beds.push(Doubling {
          id: grower.send(Server.varieties.add(listed, whereabouts)),
          cares: [first, second, :count],
          figures: if is_lifted { [""] } else { [] },
        })
      }
    }

    for turn in 0..3 {
      year = if is_lifted { 2028 + turn } else { 2027 + turn }
      skip_to("{year}-{month}-15T12:00:00Z")
      tender = the_grower()
      for edit bed in beds {
        if year >= first_summer {
          bed.bulbs *= 2
          bed.uncounted += 1
        }

        if tend(tender, bed.id, bed.cares[turn], bed.bulbs) {
          bed.figures.push(if bed.uncounted == 1 { "×2.00" } else { "" })
          bed.uncounted = 0
        }
      }
    }

    tab = the_grower().open_tab("/")
    for bed in beds {
      tab.visit("/tulips/{bed.id}")
      expect tab.texts(css(".harvests tbody tr > :nth-child(4)")).reversed() == bed.figures
      expect overall(tab).join("")
        == (if bed.figures.has("×2.00") { "So far it has multiplied ×2.00 a year." } else { "" })
    }
  })
}
