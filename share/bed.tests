fn day(text: Str) -> time.Date { time.Date.parse(text) else panic("that's a date") }

test "growth is rounded down, and is exact where a float wouldn't be" {
  expect grown(7, 1.4) == 9
  expect grown(1, 1.99) == 1
  expect grown(100, 1.15) == 115
  expect grown(1, 0.9) == 0
  expect grown(max_bulbs, 5.0) == max_bulbs
}

test "lifted bulbs stay lifted until the year ends" {
  bed = Bed { bulbs: 12, keep: 10, growth: 1.5, summer: 2027, is_lifted: true }
  expect bed.as_of(day("2027-12-31")) == bed
  expect bed.as_of(day("2028-01-01")) == Bed { ..bed, summer: 2028, is_lifted: false }
}

test "a bed that isn't counted by October waits for the next summer, and gains nothing" {
  bed = Bed { bulbs: 12, keep: 10, growth: 1.5, summer: 2027 }
  expect bed.as_of(day(each("2026-08-01", "2027-09-30"))) == bed
  expect bed.as_of(day("2027-10-01")) == Bed { ..bed, summer: 2028 }
  expect bed.as_of(day("2031-03-01")) == Bed { ..bed, summer: 2031 }
}
