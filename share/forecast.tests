import ./bed { Growth }

const sample = Bed { bulbs: 10, keep: 12, growth: 1.35, summer: 2027 }

fn asking(sizes: [Quantity]) -> List<Wish> { sizes.map(quantity => Wish { quantity }) }

test "each summer rounds down, and sends its orders before the rest multiply" {
  // 10 become 13, 13 become 17, 12 become 16, and 12 become 16 again.
  summers = project(sample, asking([3, 2, 4]))[..4]
  expect summers.map(summer => (summer.year, Int(summer.dug), summer.sent()))
    == [(2027, 13, 0), (2028, 17, 5), (2029, 16, 4), (2030, 16, 0)]
}

test "a small order doesn't pass a large one, though there's a bulb to spare" {
  expect likely_years(sample, asking([3, 1])) == [some(2028), some(2028)]
  expect likely_years(sample, asking([1, 3])) == [some(2027), some(2028)]
}

test "bulbs that have been counted don't multiply again that summer" {
  lifted = Bed { ..sample, bulbs: 14, is_lifted: true }
  expect likely_years(lifted, asking([2, 1])) == [some(2027), some(2028)]
}

test "a bed that rounding keeps from growing never fills an order" {
  // Two bulbs become 2.8, which is two again.
  stuck = Bed { bulbs: 2, keep: 2, growth: 1.4, summer: 2027 }
  expect year_if_ordered(stuck, [], 1) is none
  expect year_if_ordered(Bed { ..stuck, bulbs: 0, keep: 0 }, [], 1) is none
}

test "a dwindling bed fills what it can, and then nothing" {
  weak = Bed { bulbs: 20, keep: 15, growth: 0.9, summer: 2027 }
  expect likely_years(weak, asking([3, 1])) == [some(2027), none]
}

const first_sits_out = [Wish { quantity: 5, sits_out_in: 2027 }] + asking([3, 2, 4])

test "an order that sits out lets later ones go first, and is back in its place next summer" {
  lifted = Bed { ..sample, bulbs: 21, is_lifted: true }
  expect likely_years(lifted, first_sits_out) == [some(2029), some(2027), some(2027), some(2027)]
  expect within_reach(lifted, first_sits_out) == 4

  // There are four to spare in 2028, and a new order for one doesn't get past the five.
  expect year_if_ordered(lifted, first_sits_out, 1) == 2029
}

test "sitting out costs nothing more once the bed is planted for next summer" {
  planted = Bed { ..sample, bulbs: 21, summer: 2028 }
  expect likely_years(planted, first_sits_out) == List.filled(4, some(2028))
  expect within_reach(planted, first_sits_out) == 0
}

type Few = Int where 0 <= it <= 40

fn line_of(orders: [(Quantity, Bool)]) -> List<Wish> {
  orders.map(((quantity, sits_out)) => Wish {
    quantity,
    sits_out_in: if sits_out { some(2027) } else { none },
  })
}

// This takes bulbs out order by order, and shares no code with the forecast.
fn model_years(bed: Bed, line: [Wish]) -> List<Int?> {
  var years = List<Int?>.filled(line.size, none), bulbs: Int = bed.bulbs
  for year in bed.summer..bed.summer + 30 {
    if year > bed.summer or not bed.is_lifted {
      bulbs = min((bed.growth * bulbs).to_int(:down), 100_000)
    }

    for position, wish in line {
      if years[position] is not none or wish.sits_out_in == year { continue }
      if bulbs - wish.quantity < bed.keep { break }
      bulbs -= wish.quantity
      years[position] = year
    }
  }

  years
}

test "the years match a plain model" (
  bulbs: Few,
  keep: Few,
  growth: Growth,
  is_lifted: Bool,
  orders: List<(Quantity, Bool)>,
) {
  bed = Bed { bulbs, keep, growth, summer: each(2027, 2028), is_lifted }
  expect likely_years(bed, line_of(orders)) == model_years(bed, line_of(orders))
}

test "a newcomer gets the year that they were shown, and delays nobody who isn't sitting out" (
  bulbs: Few,
  keep: Few,
  growth: Growth,
  orders: List<(Quantity, Bool)>,
  quantity: Quantity,
) {
  (bed, line) = (Bed { bulbs, keep, growth, summer: 2027 }, line_of(orders))
  (before, after) = (likely_years(bed, line), likely_years(bed, line + [Wish { quantity }]))
  expect after[line.size] == year_if_ordered(bed, line, quantity)
  for position, wish in line {
    expect after[position] == before[position] or wish.sits_out_in == 2027
  }
}
