// The grower can offer an order its bulbs, to learn whether they're still wanted before she packs.
import time

// An order sits out the year in which its collector said so, or let the last day go by.
pub type Offer =
  | not_made
  | open(last_day: time.Date)
  | accepted(last_day: time.Date)
  | sat_out(year: Int)
  | accepted_late(year: Int)

// The offer as it stands today. It lapses after its last day, and ends with its year.
pub fn Offer.as_of(self, today: time.Date) -> Offer {
  // The rules call this too, so only these claims would notice a mistake in it.
  claim (result is :open(_)) == (self is :open(day) and today <= day)
  claim (result is :accepted(_)) == (self is :accepted(day) and today.year <= day.year)
  claim (result is :accepted_late(_)) == (self is :accepted_late(year) and today.year <= year)
  claim (result == :sat_out(today.year))
    == (self == :sat_out(today.year)
      or (self is :open(day) and day < today and day.year == today.year))
  claim result == self or result is :not_made or result == :sat_out(today.year)
  claim if result is :sat_out(year) { year >= today.year }

  match self {
    :open(day) | :accepted(day) if day.year < today.year => :not_made
    :sat_out(year) | :accepted_late(year) if year < today.year => :not_made
    :open(day) if day < today => :sat_out(day.year)
    else => self
  }
}

// This is none unless the bulbs are on offer, and none if they were accepted late.
pub fn Offer.last_day(self) -> time.Date? {
  match self {
    :open(day) | :accepted(day) => day
    :not_made | :sat_out(_) | :accepted_late(_) => none
  }
}

pub fn Offer.stands(self) -> Bool {
  // The rules call this too, so only this claim would notice a mistake in it.
  claim result == (self is not :not_made | :sat_out(_))

  self is :open(_) | :accepted(_) | :accepted_late(_)
}

pub fn Offer.sits_out_in(self) -> Int? {
  if self is :sat_out(year) { year } else { none }
}

const days_to_answer = 14

pub fn last_day_to_answer(today: time.Date) -> time.Date {
  claim result.year == today.year and result >= today
  claim result == today.plus_days(14)
    or ((result.month, result.day) == (12, 31) and today.plus_days(14)?.year != today.year)

  if today.plus_days(days_to_answer) is some(day) and day.year == today.year { return day }
  time.Date { year: today.year, month: 12, day: 31 }
}
