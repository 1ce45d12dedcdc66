import ./bed { Growth }

const sample = Bed { bulbs: 10, keep: 12, growth: 1.35, summer: 2027 }

test "each summer rounds down, and sends its orders before the rest multiply" {
  // 10 become 13, 13 become 17, 12 become 16, and 12 become 16 again.
  summers = project(sample, [3, 2, 4])[..4]
  expect summers.map(summer => (summer.year, Int(summer.dug), summer.sent()))
    == [(2027, 13, 0), (2028, 17, 5), (2029, 16, 4), (2030, 16, 0)]
}

test "a small order doesn't pass a large one, though there's a bulb to spare" {
  expect likely_years(sample, [3, 1]) == [some(2028), some(2028)]
  expect likely_years(sample, [1, 3]) == [some(2027), some(2028)]
}

test "bulbs that have been counted don't multiply again that summer" {
  lifted = Bed { ..sample, bulbs: 14, is_lifted: true }
  expect likely_years(lifted, [2, 1]) == [some(2027), some(2028)]
}

test "a bed that rounding keeps from growing never fills an order" {
  // Two bulbs become 2.8, which is two again.
  stuck = Bed { bulbs: 2, keep: 2, growth: 1.4, summer: 2027 }
  expect year_if_ordered(stuck, [], 1) is none
  expect year_if_ordered(Bed { ..stuck, bulbs: 0, keep: 0 }, [], 1) is none
}

test "a dwindling bed fills what it can, and then nothing" {
  weak = Bed { bulbs: 20, keep: 15, growth: 0.9, summer: 2027 }
  expect likely_years(weak, [3, 1]) == [some(2027), none]
}

type Few = Int where 0 <= it <= 40

// This takes bulbs out order by order, and shares no code with the forecast.
fn model_years(bed: Bed, line: [Quantity]) -> List<Int?> {
  var years = List<Int?>(), bulbs: Int = bed.bulbs
  for year in bed.summer..bed.summer + 30 {
    if year > bed.summer or not bed.is_lifted {
      bulbs = min((bed.growth * bulbs).to_int(:down), 100_000)
    }

    while years.size < line.size and bulbs - line[years.size] >= bed.keep {
      bulbs -= line[years.size]
      years.push(year)
    }
  }

  while years.size < line.size { years.push(none) }
  years
}

test "the years match a plain model" (
  bulbs: Few,
  keep: Few,
  growth: Growth,
  is_lifted: Bool,
  line: List<Quantity>,
) {
  bed = Bed { bulbs, keep, growth, summer: 2027, is_lifted }
  expect likely_years(bed, line) == model_years(bed, line)
}

test "a newcomer gets the year that they were shown, and delays nobody" (
  bulbs: Few,
  keep: Few,
  growth: Growth,
  line: List<Quantity>,
  quantity: Quantity,
) {
  bed = Bed { bulbs, keep, growth, summer: 2027 }
  expect likely_years(bed, line + [quantity])
    == likely_years(bed, line) + [year_if_ordered(bed, line, quantity)]
}
