// The grower can offer an order its bulbs, to learn whether they're still wanted before she packs.
import time

// An order sits out the year in which its collector said so, or let the last day go by.
pub type Offer =
  | not_made
  | open(last_day: time.Date)
  | accepted(last_day: time.Date)
  | sat_out(year: Int)

// This is none unless the bulbs are on offer.
pub fn Offer.last_day(self) -> time.Date? {
  match self {
    :open(day) | :accepted(day) => day
    :not_made | :sat_out(_) => none
  }
}

pub fn Offer.stands(self) -> Bool { self is :open(_) | :accepted(_) }

pub fn Offer.sits_out_in(self) -> Int? {
  if self is :sat_out(year) { year } else { none }
}

const days_to_answer = 14

pub fn last_day_to_answer(today: time.Date) -> time.Date {
  claim result.year == today.year and result >= today
  claim result == today.plus_days(14)
    or ((result.month, result.day) == (12, 31) and today.plus_days(14)?.year != today.year)

  if today.plus_days(days_to_answer) is some(day) and day.year == today.year { return day }
  time.Date { year: today.year, month: 12, day: 31 }
}
