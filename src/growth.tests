// The growth figures under "The real counts".
import test_tabs { css }
import server/scenarios
import ./garden { dig, plant, skip_to, the_grower }
import ./main { play }

with scenarios, test_tabs

fn count_on(day: Str, id: Str, counted: Int) {
  skip_to("{day}T12:00:00Z")
  dig(the_grower(), id, counted)
}

// The table's rows, with the earliest first, and then the overall figure if there is one.
fn figures(id: Str) -> List<Text> {
  tab = the_grower().open_tab("/tulips/{id}")
  cells = tab.texts(css(".harvests tbody tr > *"))
  rows = List.filled_by(cells.size / 5, row => cells[row * 5..row * 5 + 5].join("|"))
  rows.reversed() + tab.texts(css("hgroup p")).filter(it => it.starts_with("So far"))
}

test "two years' growth isn't shown as one year's" {
  play(() => {
    skip_to("2027-07-01T12:00:00Z")
    id = plant(the_grower(), bulbs: 100, growth: 1.5, is_lifted: true)
    count_on("2029-07-01", id, 225)
    expect figures(id) == ["2027||100||0", "2029|100|225||0"]
  })
}

test "the count after a missed summer has no figure, and is left out of the overall one" {
  play(() => {
    id = plant(the_grower())
    for (year, counted) in [(2027, 13), (2029, 24), (2030, 36)] {
      count_on("{year}-07-01", id, counted)
    }

    expect figures(id) == [
      "2027|10|13|×1.30|0",
      "2029|13|24||0",
      "2030|24|36|×1.50|0",
      "So far it has multiplied ×1.44 a year.",
    ]
  })
}

test "a first count that's a summer late has no figure" {
  play(() => {
    id = plant(the_grower())
    count_on("2028-07-01", id, 18)
    expect figures(id) == ["2028|10|18||0"]
  })
}

test "a first count that's late in its own year has one" {
  play(() => {
    id = plant(the_grower())
    count_on("2027-11-15", id, 13)
    expect figures(id) == ["2027|10|13|×1.30|0", "So far it has multiplied ×1.30 a year."]
  })
}
