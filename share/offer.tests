test "the last day is two weeks later, or 31 December if that's sooner" {
  (today, last_day) = each(
    ("2027-07-01", "2027-07-15"),
    ("2028-02-20", "2028-03-05"),
    ("2027-12-16", "2027-12-30"),
    ("2027-12-17", "2027-12-31"),
    ("2027-12-18", "2027-12-31"),
    ("2027-12-31", "2027-12-31"),
  )

  expect time.Date.parse(today).map(day => last_day_to_answer(day)) == time.Date.parse(last_day)
}
