// The varieties as everyone sees them.
import server/backend { User }
import ../share/tulip { Profile }
import ./access
import ./state { State }

pub data Listing { key id: Text, profile: Profile }

export query list(user: User, db: State) -> List<Listing> {
  access.varieties(db, user).map(((id, variety)) => Listing { id, profile: variety.profile })
}
