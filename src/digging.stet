// The grower's summer: she digs each variety, enters its real count, and later plants it again.
import calls { Seen }
import time
import server/backend { Now, Staff, Tx, User }
import ../share/bed { Bed, Bulbs }
import ../share/tulip { Profile }
import ./access
import ./calendar { today }
import ./catalog { Place }
import ./holds
import ./line
import ./offers { withdraw_unfillable }
import ./state { State }
import ./variety { Harvest, Variety }

// A bed as the grower saw it when she decided about it.
pub data Tally { variety_id: Text, year: Int, bed: Bed, harvest: Harvest? }

fn Tally.new(variety_id: Str, variety: Variety, date: time.Date) -> Tally {
  harvest = variety.current_harvest(date.year)
  Tally { variety_id, year: date.year, bed: variety.bed.as_of(date), harvest }
}

pub data Plot { tally: Tally, profile: Profile, line: List<Place> }
pub data Season { today: time.Date, plots: List<Plot> }

fn Plot.new(db: State, user: User, date: time.Date, id: Str, variety: Variety) -> Plot {
  proved require db.varieties.row(id) == variety
  claim result.tally.variety_id == id and result.tally.bed == variety.bed.as_of(date)
  claim catalog.shows_line(result.line, db, id, result.tally.bed, date)

  tally = Tally(id, variety, date)
  Plot { tally, profile: variety.profile, line: catalog.places(db, user, id, tally.bed, date) }
}

export query season(grower: Staff, db: State, now: Now) -> Season {
  claim succeeds and every id: Text {
    if db.varieties.row(id) is not none { result.plots.any(plot => plot.tally.variety_id == id) }
  }

  (user, date) = (User.of_staff(grower), today(now))
  plots = access.varieties(db, user).map(((id, variety)) => Plot(db, user, date, id, variety))
  Season { today: date, plots }
}

export mutation count(
  grower: Staff,
  edit db: State,
  edit tx: Tx,
  seen: Seen<Tally>,
  counted: Bulbs,
) {
  var variety = as_seen(db, grower, tx.now, seen)
  variety.count(counted, today(tx.now).year)
  db.varieties.put(seen.value.variety_id, variety)
  withdraw_unfillable(edit db, edit tx, seen.value.variety_id)
}

// For a count that was entered for the wrong variety.
export mutation undo_count(grower: Staff, edit db: State, edit tx: Tx, seen: Seen<Tally>) {
  var variety = as_seen(db, grower, tx.now, seen)
  variety.undo_count(today(tx.now).year)
  db.varieties.put(seen.value.variety_id, variety)
  withdraw_unfillable(edit db, edit tx, seen.value.variety_id)
}

// This ends a variety's summer, so that nobody goes on being told that it will be this year.
// `seen_offers` is how many offers she was told would go.
export mutation replant(
  grower: Staff,
  edit db: State,
  edit tx: Tx,
  seen: Seen<Tally>,
  seen_offers: Int = 0,
) {
  // A held order's bulbs would go into the ground with the rest, while they're still off the count.
  claim if succeeds and db.varieties.row(seen.value.variety_id) is some(planted) {
    planted.bed.bulbs >= planted.bed.keep or every number: Int {
      db.orders.row(number)?.variety_id != seen.value.variety_id
        or db.orders.row(number)?.status != :confirmed(today(old tx.now).year)
    }
  }

  var variety = as_seen(db, grower, tx.now, seen)
  year = today(tx.now).year
  if not variety.is_lifted_in(year) { fail calls.invalid("These bulbs are already in the ground.") }
  if holds.has_held_order(db, seen.value.variety_id, variety, year) {
    fail calls.invalid(
      "An order for {variety.profile.name} is held. Take it back or decline it first, under Parcels."
    )
  }

  if line.offer_count(db, seen.value.variety_id, today(tx.now)) != seen_offers {
    fail calls.invalid("The offers have changed. Check them, and try again.")
  }

  variety.bed = Bed { ..variety.bed, summer: year + 1, is_lifted: false }
  db.varieties.put(seen.value.variety_id, variety)
  withdraw_unfillable(edit db, edit tx, seen.value.variety_id)
}

fn as_seen(db: State, grower: Staff, now: Moment, seen: Seen<Tally>) -> Variety {
  id = seen.value.variety_id
  variety = access.tended_variety(db, grower, id)
  seen.check_unchanged(Tally(id, variety, today(now)))
  variety
}
