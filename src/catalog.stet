// The varieties as everyone sees them.
import fields
import time
import server/backend { Now, User }
import ../share/bed { Bed }
import ../share/forecast
import ../share/tulip { Profile }
import ./access
import ./calendar { today }
import ./line
import ./orders { Ticket }
import ./state { State }
import ./variety { Harvest }

// `soonest_year` is when a new order for one bulb would be filled.
pub data Listing { key id: Text, profile: Profile, is_open: Bool, soonest_year: Int? }

export query list(user: User, db: State, now: Now) -> List<Listing> {
  claim succeeds and every listing in result {
    listing.soonest_year == line.year_at_back(db, listing.id, today(now), 1)
  }

  claim succeeds and every id: Text {
    if db.varieties.row(id) is not none { result.any(listing => listing.id == id) }
  }

  date = today(now)
  access.varieties(db, user).map(((id, variety)) => Listing {
    id,
    profile: variety.profile,
    is_open: variety.is_open,
    soonest_year: forecast.year_if_ordered(variety.bed.as_of(date), line.wishes(db, id), 1),
  })
}

// An order in a line, where the front is place 1. `collector` is none unless the user may know it.
pub data Place {
  place: Int,
  ticket: Ticket,
  collector: Text?,
  is_own: Bool,
  placed_on: time.Date,
  likely_year: Int?,
}

pub Place is fields.Fields

pub data Overview {
  profile: Profile,
  is_open: Bool,
  bed: Bed,
  line: List<Place>,
  harvests: List<Harvest>,
}

export query overview(user: User, db: State, now: Now, id: Text) -> Overview {
  claim if succeeds {
    result.bed == db.varieties.row(id)?.bed.as_of(today(now))
      and shows_line(result.line, db, id, result.bed)
  }

  variety = access.variety(db, user, id)
  bed = variety.bed.as_of(today(now))
  Overview {
    profile: variety.profile,
    is_open: variety.is_open,
    bed,
    line: places(db, user, id, bed),
    harvests: variety.harvests,
  }
}

pub fn places(db: State, user: User, variety_id: Str, bed: Bed) -> List<Place> {
  claim shows_line(result, db, variety_id, bed)

  waiting = access.visible_line(db, user, variety_id)
  wanted = waiting.map(order => forecast.Wish { quantity: order.quantity })
  prove identical(wanted, line.wishes(db, variety_id))
  years = forecast.likely_years(bed, wanted)
  List.filled_by(waiting.size, position => {
    access.VisibleOrder { number, quantity, placed_on, collector, is_own } = waiting[position]
    ticket = Ticket { number, quantity }
    Place {
      place: position + 1,
      ticket,
      collector,
      is_own,
      placed_on,
      likely_year: years[position],
    }
  })
}

// Each waiting order is in its place, with the year that this bed gives it.
pub spec fn shows_line(shown: [Place], db: State, variety_id: Str, bed: Bed) -> Bool {
  opaque

  waiting = line.waiting(db, variety_id)
  years = forecast.likely_years(bed, line.wishes(db, variety_id))
  shown.size == waiting.size and every i in 0..shown.size {
    shown[i].place == i + 1
      and shown[i].ticket == Ticket { number: waiting[i].0, quantity: waiting[i].1.quantity }
      and shown[i].likely_year == years[i]
  }
}
