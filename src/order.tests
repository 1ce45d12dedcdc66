fn date(text: Str) -> time.Date { time.Date.parse(text) else panic("that isn't a date") }

fn order_with(offer: Offer, lapsed_in: List<Int>) -> Order {
  placed_on = date("2026-03-01")
  Order {
    variety_id: "absalon",
    collector_id: "ann",
    quantity: 5,
    placed_on,
    first_estimate: none,
    offer,
    lapsed_in,
  }
}

test "a lapse is told from a choice, in every form that earlier releases saved them" {
  (order, has_lapsed) = each(
    (order_with(:open(date("2027-07-19")), []), true),
    (order_with(:sat_out(2027), [2027]), true),
    (order_with(:sat_out(2027), [2026, 2027]), true),
    (order_with(:sat_out(2027), []), false),
    (order_with(:sat_out(2027), [2026]), false),
    (order_with(:open(date("2027-07-20")), []), false),
    (order_with(:accepted(date("2027-07-19")), []), false),
    (order_with(:open(date("2026-12-31")), []), false),
    (order_with(:sat_out(2026), [2026]), false),
  )

  expect order.has_lapsed(date("2027-07-20")) == has_lapsed
}

test "a choice outweighs a lapse in its own year, and no other" {
  year = each(2026, 2027)
  order = Order { ..order_with(:sat_out(2027), [2027]), chose_to_sit_out_in: year }
  expect order.has_lapsed(date("2027-07-20")) == (year == 2026)
}
