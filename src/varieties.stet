// How the grower lists a variety, and keeps its listing up to date.
import calls { Edit, Seen }
import time
import unicode
import server/backend { Now, Staff, Tx }
import ../share/bed { Bed, Bulbs, Growth, Whereabouts, coming_summer }
import ../share/tulip { Profile }
import ./access
import ./calendar { today }
import ./offers
import ./state { State }
import ./variety { Harvest, Planting, Variety }

pub data Details {
  profile: Profile,
  bulbs: Bulbs,
  keep: Bulbs,
  growth: Growth,
  is_open: Bool = true,
}

fn Details.new(variety: Variety) -> Details {
  Bed { bulbs, keep, growth, .. } = variety.bed
  Details { profile: variety.profile, bulbs, keep, growth, is_open: variety.is_open }
}

export query details(grower: Staff, db: State, id: Text) -> Details {
  Details(access.tended_variety(db, grower, id))
}

export query listing_date(_: Staff, now: Now) -> time.Date { today(now) }

export mutation add(
  _: Staff,
  edit db: State,
  edit tx: Tx,
  listed: Details,
  whereabouts: Whereabouts,
) -> Text {
  Details { profile, bulbs, keep, growth, is_open } = listed
  (id, date) = (tx.new_id(), today(tx.now))
  check_name_is_free(db, id, profile.name)

  (summer, is_lifted) = (whereabouts.summer(date), whereabouts is :lifted)
  var variety = Variety { profile, bed: Bed { bulbs, keep, growth, summer, is_lifted }, is_open }
  if is_lifted {
    variety.harvests.push(Harvest { year: summer, planted: none, counted: bulbs })
    variety.before_count = Planting { bulbs, summer: coming_summer(date) }
  }

  db.varieties.insert(id, variety)
  id
}

export mutation update(
  grower: Staff,
  edit db: State,
  edit tx: Tx,
  id: Text,
  change: Edit<Details>,
) -> Details {
  variety = access.tended_variety(db, grower, id)
  edited = change.over(Details(variety))
  Details { profile, bulbs, keep, growth, is_open } = edited
  check_name_is_free(db, id, profile.name)

  var bed = Bed { ..variety.bed, bulbs, keep, growth }
  if bulbs != variety.bed.bulbs and bed.is_lifted {
    if bed.as_of(today(tx.now)).is_lifted {
      fail calls.invalid("These bulbs have been counted. Correct the count under Digging.")
    }

    // They were lifted in an earlier year, and nobody marked them as planted.
    bed = Bed { ..bed, summer: bed.summer + 1, is_lifted: false }
  }

  db.varieties.put(id, Variety { ..variety, profile, bed, is_open })
  if keep > variety.bed.keep { offers.withdraw_unfillable(edit db, edit tx, id) }
  edited
}

export mutation remove(grower: Staff, edit db: State, id: Text, seen: Seen<Details>) {
  variety = access.tended_variety(db, grower, id)
  seen.check_unchanged(Details(variety))
  has_sent = variety.total_sent != 0 or variety.harvests.any(harvest => harvest.sent > 0)
  if db.orders.count_by(it => it.variety, id) > 0 or has_sent {
    fail calls.invalid("Collectors have ordered this variety. Close it to new orders instead.")
  }

  db.varieties.remove(id)
}

fn check_name_is_free(db: State, id: Str, name: Str) {
  (other_id, other) = db.varieties.find(it => it.name, unicode.name_key(name)) else return
  if other_id != id { fail calls.invalid("You already list {other.profile.name}.") }
}
