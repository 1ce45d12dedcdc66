// The varieties as everyone sees them.
import fields
import time
import server/backend { Now, User }
import ../share/bed { Bed }
import ../share/forecast
import ../share/offer { Offer }
import ../share/tulip { Profile }
import ./access
import ./calendar { today }
import ./line
import ./orders { Ticket }
import ./state { State }
import ./variety { Harvest }

// `soonest_year` is when a new order for one bulb would be filled.
pub data Listing { key id: Text, profile: Profile, is_open: Bool, soonest_year: Int? }

export query list(user: User, db: State, now: Now) -> List<Listing> {
  claim succeeds and every listing in result {
    listing.soonest_year == line.year_at_back(db, listing.id, today(now), 1)
  }

  claim succeeds and every id: Text {
    if db.varieties.row(id) is not none { result.any(listing => listing.id == id) }
  }

  date = today(now)
  access.varieties(db, user).map(((id, variety)) => Listing {
    id,
    profile: variety.profile,
    is_open: variety.is_open,
    soonest_year: forecast.year_if_ordered(variety.bed.as_of(date), line.wishes(db, id, date), 1),
  })
}

// An order in a line, where the front is place 1. Only a grower is told its collector, its offer
// and its lapses. Anyone else only learns whether it sits out.
pub data Place {
  place: Int,
  ticket: Ticket,
  collector: Text?,
  is_own: Bool,
  placed_on: time.Date,
  likely_year: Int?,
  offer: Offer,
  lapsed_in: List<Int>,
}

pub Place is fields.Fields

pub data Overview {
  profile: Profile,
  is_open: Bool,
  bed: Bed,
  line: List<Place>,
  harvests: List<Harvest>,
}

export query overview(user: User, db: State, now: Now, id: Text) -> Overview {
  claim if succeeds {
    result.bed == db.varieties.row(id)?.bed.as_of(today(now))
      and shows_line(result.line, db, id, result.bed, today(now))
  }

  variety = access.variety(db, user, id)
  date = today(now)
  bed = variety.bed.as_of(date)
  Overview {
    profile: variety.profile,
    is_open: variety.is_open,
    bed,
    line: places(db, user, id, bed, date),
    harvests: variety.harvests,
  }
}

pub fn places(db: State, user: User, variety_id: Str, bed: Bed, date: time.Date) -> List<Place> {
  claim shows_line(result, db, variety_id, bed, date)

  waiting = access.visible_line(db, user, variety_id, date)
  wanted = waiting.map(order => forecast.Wish {
    quantity: order.quantity,
    sits_out_in: order.offer.sits_out_in(),
  })

  prove identical(wanted, line.wishes(db, variety_id, date))
  years = forecast.likely_years(bed, wanted)
  List.filled_by(waiting.size, position => {
    access.VisibleOrder { number, quantity, placed_on, collector, is_own, offer, lapsed_in } =
      waiting[position]
    ticket = Ticket { number, quantity }
    Place {
      place: position + 1,
      ticket,
      collector,
      is_own,
      placed_on,
      likely_year: years[position],
      offer,
      lapsed_in,
    }
  })
}

// Each waiting order is in its place, with the year that this bed gives it.
pub spec fn shows_line(
  shown: [Place],
  db: State,
  variety_id: Str,
  bed: Bed,
  date: time.Date,
) -> Bool {
  opaque

  waiting = line.waiting(db, variety_id)
  years = forecast.likely_years(bed, line.wishes(db, variety_id, date))
  shown.size == waiting.size == years.size and every i in 0..shown.size {
    shown[i].place == i + 1
      and shown[i].ticket == Ticket { number: waiting[i].0, quantity: waiting[i].1.quantity }
      and shown[i].likely_year == years[i]
      and shown[i].offer.sits_out_in() == waiting[i].1.wish(date).sits_out_in
  }
}
