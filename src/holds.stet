// Whether a confirmed order is held, and why. Since it was confirmed, its count may have been
// corrected, the number to keep raised, or bulbs lost. An order that's held can't be posted, keeps
// its bed from being planted, and may go back in the line past later ones that have been posted.
import ./served
import ./state { State }
import ./variety { Variety }

// Either the order's own count, less that year's handovers, is below the number to keep, or the
// bed has fallen below it since it was planted.
pub type Hold = short_harvest | short_bed

// What holds a variety's orders that were confirmed in `dug_in`, or none if they may be posted. A
// short bed only holds them until their year ends.
pub fn reason(variety: Variety, dug_in: Int, year: Int) -> Hold? {
  // A lifted bed has just what its harvest left, so its own number tells whether they're held.
  claim if dug_in == year
      and variety.is_lifted_in(year)
      and variety.harvests.last() is some(harvest)
      and variety.bed.bulbs == harvest.counted - harvest.sent {
    (result is not none) == is_bed_short(variety)
  }

  has_left_enough =
    variety.harvests.any(it => it.year == dug_in and it.counted - it.sent >= variety.bed.keep)
  if not has_left_enough { return :short_harvest }
  if dug_in >= year and is_bed_short(variety) { :short_bed } else { none }
}

fn is_bed_short(variety: Variety) -> Bool { variety.bed.bulbs < variety.bed.keep }

// Whether one of this year's orders is held.
pub fn has_held_order(db: State, variety_id: Str, variety: Variety, year: Int) -> Bool {
  reason(variety, year, year) is not none and served.has_confirmed(db, variety_id, year)
}

// Whether the later orders let one of this year's go back to its place. Only a lifted bed takes
// bulbs back, and `reason` proves that its orders are held just when it's short.
pub fn lets_back_in(db: State, variety_id: Str, variety: Variety, number: Int, year: Int) -> Bool {
  if is_bed_short(variety) {
    return not served.has_later_confirmed(db, variety_id, number, year)
  }

  not served.has_later_served(db, variety_id, number, year)
}
