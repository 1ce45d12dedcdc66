// Phrases that several screens use.
import ../../share/tulip { Profile }

pub fn bulbs(count: Int) -> Text { count.with_noun("bulb", "bulbs") }

pub fn orders(count: Int) -> Text { count.with_noun("order", "orders") }

pub fn offers(count: Int) -> Text { count.with_noun("offer", "offers") }

pub fn year(likely: Int?) -> Text { likely.map(known => Text("{known}")) else "No year in sight" }

pub fn lineage(profile: Profile) -> Text {
  introduced = profile.introduced else return profile.group.label
  "{profile.group.label}, {introduced}"
}
