// A variety as it's saved.
import ../share/bed { Bed, Bulbs }
import ../share/tulip { Profile }

// One summer's real count. `planted` is none if the variety was listed after that summer's digging.
pub data Harvest { key year: Int, planted: Bulbs?, counted: Bulbs, sent: Bulbs = 0 }

// `is_open` says whether it takes new orders. The latest harvest comes last.
pub data Variety { profile: Profile, bed: Bed, is_open: Bool = true, harvests: List<Harvest> = [] }
