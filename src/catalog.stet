// The varieties as everyone sees them.
import server/backend { Now, User }
import ../share/forecast
import ../share/tulip { Profile }
import ./access
import ./calendar { today }
import ./line
import ./state { State }

// `soonest_year` is when a new order for one bulb would be filled.
pub data Listing { key id: Text, profile: Profile, is_open: Bool, soonest_year: Int? }

export query list(user: User, db: State, now: Now) -> List<Listing> {
  date = today(now)
  access.varieties(db, user).map(((id, variety)) => Listing {
    id,
    profile: variety.profile,
    is_open: variety.is_open,
    soonest_year: forecast.year_if_ordered(variety.bed.as_of(date), line.quantities(db, id), 1),
  })
}
