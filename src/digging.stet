// The grower's summer: she digs each variety, enters its real count, and later plants it again.
import calls { Seen }
import time
import server/backend { Now, Staff, User }
import ../share/bed { Bed, Bulbs }
import ../share/tulip { Profile }
import ./access
import ./calendar { today }
import ./catalog { Place }
import ./state { State }
import ./variety { Harvest, Variety }

// A bed as the grower saw it when she decided about it.
pub data Tally { variety_id: Text, year: Int, bed: Bed, harvest: Harvest? }

fn Tally.new(variety_id: Str, variety: Variety, date: time.Date) -> Tally {
  harvest = variety.current_harvest(date.year)
  Tally { variety_id, year: date.year, bed: variety.bed.as_of(date), harvest }
}

pub data Plot { tally: Tally, profile: Profile, line: List<Place> }
pub data Season { today: time.Date, plots: List<Plot> }

export query season(grower: Staff, db: State, now: Now) -> Season {
  (user, date) = (User.of_staff(grower), today(now))
  plots = access.varieties(db, user).map(((id, variety)) => {
    tally = Tally(id, variety, date)
    Plot { tally, profile: variety.profile, line: catalog.places(db, user, id, tally.bed) }
  })

  Season { today: date, plots }
}

// A second count in a year corrects the first. It's of all the bulbs that came up, including any
// that have been handed over since.
export mutation count(grower: Staff, edit db: State, now: Now, seen: Seen<Tally>, counted: Bulbs) {
  var variety = as_seen(db, grower, now, seen)
  year = today(now).year
  if variety.current_harvest(year) is none {
    planted = if variety.bed.summer <= year { some(variety.bed.bulbs) } else { none }
    variety.harvests.push(Harvest { year, planted, counted })
  }

  edit harvest = variety.harvests[variety.harvests.size - 1]
  bulbs = Bulbs.of(counted - harvest.sent)
    else fail calls.invalid("Include the {harvest.sent} that you've handed over.", field: "counted")

  harvest.counted = counted
  variety.bed = Bed { ..variety.bed, bulbs, summer: year, is_lifted: true }
  db.varieties.put(seen.value.variety_id, variety)
}

// For a count that was entered for the wrong variety.
export mutation undo_count(grower: Staff, edit db: State, now: Now, seen: Seen<Tally>) {
  var variety = as_seen(db, grower, now, seen)
  year = today(now).year
  harvest = variety.current_harvest(year) else fail calls.invalid("There's no count for this year.")
  if harvest.sent > 0 {
    fail calls.invalid("Bulbs have been handed over from this count.")
  }

  _ = variety.harvests.pop()
  bulbs = harvest.planted else harvest.counted
  variety.bed = Bed { ..variety.bed, bulbs, summer: year, is_lifted: false }
  db.varieties.put(seen.value.variety_id, variety)
}

// This ends a variety's summer, so that nobody goes on being told that it will be this year.
export mutation replant(grower: Staff, edit db: State, now: Now, seen: Seen<Tally>) {
  var variety = as_seen(db, grower, now, seen)
  year = today(now).year
  if not variety.is_lifted_in(year) { fail calls.invalid("These bulbs are already in the ground.") }

  variety.bed = Bed { ..variety.bed, summer: year + 1, is_lifted: false }
  db.varieties.put(seen.value.variety_id, variety)
}

fn as_seen(db: State, grower: Staff, now: Moment, seen: Seen<Tally>) -> Variety {
  id = seen.value.variety_id
  variety = access.tended_variety(db, grower, id)
  seen.check_unchanged(Tally(id, variety, today(now)))
  variety
}
