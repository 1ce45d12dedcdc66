// The varieties as everyone sees them.
import fields
import time
import server/backend { Now, User }
import ../share/bed { Bed }
import ../share/forecast
import ../share/tulip { Profile }
import ./access
import ./calendar { today }
import ./line
import ./orders { Ticket }
import ./state { State }
import ./variety { Harvest }

// `soonest_year` is when a new order for one bulb would be filled.
pub data Listing { key id: Text, profile: Profile, is_open: Bool, soonest_year: Int? }

export query list(user: User, db: State, now: Now) -> List<Listing> {
  date = today(now)
  access.varieties(db, user).map(((id, variety)) => Listing {
    id,
    profile: variety.profile,
    is_open: variety.is_open,
    soonest_year: forecast.year_if_ordered(variety.bed.as_of(date), line.quantities(db, id), 1),
  })
}

// An order in a line, where the front is place 1. `collector` is none unless the user may know it.
pub data Place {
  place: Int,
  ticket: Ticket,
  collector: Text?,
  is_own: Bool,
  placed_on: time.Date,
  likely_year: Int?,
}

pub Place is fields.Fields

pub data Overview {
  profile: Profile,
  is_open: Bool,
  bed: Bed,
  line: List<Place>,
  harvests: List<Harvest>,
}

export query overview(user: User, db: State, now: Now, id: Text) -> Overview {
  variety = access.variety(db, user, id)
  bed = variety.bed.as_of(today(now))
  Overview {
    profile: variety.profile,
    is_open: variety.is_open,
    bed,
    line: places(db, user, id, bed),
    harvests: variety.harvests,
  }
}

pub fn places(db: State, user: User, variety_id: Str, bed: Bed) -> List<Place> {
  waiting = access.visible_line(db, user, variety_id)
  years = forecast.likely_years(bed, waiting.map(order => order.quantity))
  List.filled_by(waiting.size, position => {
    access.VisibleOrder { number, quantity, placed_on, collector, is_own } = waiting[position]
    ticket = Ticket { number, quantity }
    Place {
      place: position + 1,
      ticket,
      collector,
      is_own,
      placed_on,
      likely_year: years[position],
    }
  })
}
