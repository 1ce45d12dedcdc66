// What the scenes share: a grower, her varieties and the passing of the years.
import server/scenarios { TestClient }
import ../share/bed { Bulbs, Growth }
import ../share/tulip { Profile }
import ./account { signed_in }
import ./varieties { Details }

pub fn the_grower() -> TestClient { signed_in("grower") }

// Unless a scene says otherwise, the ten bulbs become 13 in 2027, and those become 17 in 2028.
pub fn plant(
  grower: TestClient,
  name: Str = "Absalon",
  bulbs: Bulbs = 10,
  keep: Bulbs = 12,
  growth: Growth = 1.35,
  is_lifted: Bool = false,
) -> Text {
  listed = Details { profile: Profile { name }, bulbs, keep, growth }
  grower.send(Server.varieties.add(listed, is_lifted))
}
