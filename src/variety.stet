// A variety as it's saved.
import ../share/bed { Bed, Bulbs }
import ../share/tulip { Profile }

// One summer's real count. `planted` is none if the variety was listed after that summer's digging.
pub data Harvest { key year: Int, planted: Bulbs?, counted: Bulbs, sent: Bulbs = 0 }

// `is_open` says whether it takes new orders. The latest harvest comes last.
pub data Variety { profile: Profile, bed: Bed, is_open: Bool = true, harvests: List<Harvest> = [] }

// This year's harvest, once the variety has been counted.
pub fn Variety.current_harvest(self, year: Int) -> Harvest? {
  latest = try @harvests.last()
  if latest.year == year { latest } else { none }
}

pub fn Variety.is_lifted_in(self, year: Int) -> Bool {
  @bed.is_lifted and @current_harvest(year) is not none
}
