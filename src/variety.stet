// A variety as it's saved.
import calls
import ../share/bed { Bed, Bulbs }
import ../share/forecast { Quantity }
import ../share/tulip { Profile }

// One summer's real count. `planted` is none if the variety was listed after that summer's digging.
pub data Harvest { key year: Int, planted: Bulbs?, counted: Bulbs, sent: Bulbs = 0 }

// `is_open` says whether it takes new orders. The latest harvest comes last, and `total_sent` is
// how many bulbs have been handed over in all the years.
pub data Variety {
  profile: Profile,
  bed: Bed,
  is_open: Bool = true,
  harvests: List<Harvest> = [],
  total_sent: Int = 0,
}

// This year's harvest, once the variety has been counted.
pub fn Variety.current_harvest(self, year: Int) -> Harvest? {
  latest = try @harvests.last()
  if latest.year == year { latest } else { none }
}

pub fn Variety.is_lifted_in(self, year: Int) -> Bool {
  @bed.is_lifted and @current_harvest(year) is not none
}

// Takes an order's bulbs off this year's count. The rules would hold if every handover were
// refused, so this claims exactly when one is.
pub fn Variety.take_out(edit self, quantity: Quantity, year: Int) {
  claim succeeds
    == old (@bed.is_lifted
      and @harvests.last()?.year == year
      and @bed.bulbs - quantity >= @bed.keep)

  if not @is_lifted_in(year) {
    fail calls.invalid("{@profile.name} is in the ground. Dig it and enter the count first.")
  }

  if quantity > @bed.spare() {
    fail calls.invalid("That would take {@profile.name} below the {@bed.keep} bulbs that you keep.")
  }

  @bed.bulbs -= quantity
  @harvests[@harvests.size - 1].sent += quantity
  @total_sent += quantity
}

pub fn Variety.put_back(edit self, quantity: Quantity) {
  @bed.bulbs += quantity
  @harvests[@harvests.size - 1].sent -= quantity
  @total_sent -= quantity
}
