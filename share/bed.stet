// A variety's bulbs, and how they go through the year. They're planted in the autumn, and lifted
// and counted in the summer. Only lifted bulbs can be handed over.
import time

// This is far more than a hobbyist has, and keeps a long forecast from overflowing.
pub const max_bulbs = 100_000

pub type Bulbs = Int where 0 <= it <= max_bulbs, "Enter a whole number from 0 to 100,000."

// How many bulbs come up for each one that's planted. A weak variety's is under 1.
pub type Growth = Decimal(2) where 0.5 <= it <= 5.0, "Enter a number from 0.5 to 5, such as 1.4."

// `summer` is when the bulbs were lifted, or else when they will be.
pub data Bed { bulbs: Bulbs, keep: Bulbs, growth: Growth, summer: Int, is_lifted: Bool = false }

const planting_month = 10

// The first summer in which bulbs that are in the ground can still be expected to come up.
pub fn coming_summer(today: time.Date) -> Int {
  claim result == today.year + (if today.month is 10..=12 { 1 } else { 0 })

  if today.month < planting_month { today.year } else { today.year + 1 }
}

// Where a new variety's bulbs are. Lifted ones are this summer's count, and so have done this
// year's growing.
pub type Whereabouts = planted | planted_for_next_year | lifted

// The summer of a bed that's listed today.
pub table Whereabouts.summer(self, today: time.Date) -> Int {
  :planted               | _ => coming_summer(today)
  :planted_for_next_year | _ => today.year + 1
  :lifted                | _ => today.year
}

// The bed as it stands today. Last year's lifted bulbs have been planted by now, and a summer that
// passed without a count has added none.
pub fn Bed.as_of(self, today: time.Date) -> Bed {
  claim result.summer >= today.year
  claim (result.bulbs, result.keep, result.growth) == (@bulbs, @keep, @growth)
  claim result.is_lifted == (@is_lifted and @summer >= today.year)

  // Its summer only moves once that has gone by, and then no further than to the next.
  claim if result.is_lifted or @summer >= coming_summer(today) {
    result.summer == @summer
  } else {
    result.summer == coming_summer(today)
  }

  if @is_lifted and @summer >= today.year { return self }
  Bed { ..self, summer: max(@summer, coming_summer(today)), is_lifted: false }
}

// How many bulbs could go without taking the variety below the number to keep.
pub fn Bed.spare(self) -> Bulbs {
  claim if @bulbs < @keep { result == 0 } else { @bulbs - result == @keep }

  max(0, @bulbs - @keep)
}

// How many bulbs are expected a year after these are planted.
pub fn grown(planted: Bulbs, growth: Growth) -> Bulbs {
  claim is_rounded_down(result, planted, growth)

  min(planted * growth.units / 100, max_bulbs)
}

// A part of a bulb is never counted, and no whole one is left out.
pub spec fn is_rounded_down(dug: Int, planted: Int, growth: Growth) -> Bool {
  hundredths = planted * growth.units
  dug * 100 <= hundredths and (hundredths < (dug + 1) * 100 or dug == max_bulbs)
}
