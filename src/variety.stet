// A variety as it's saved.
import calls
import time
import ../share/bed { Bed, Bulbs }
import ../share/forecast { Quantity }
import ../share/tulip { Profile }

// One summer's real count. `planted` is none if the variety was listed after that summer's digging.
// `is_late_first` marks a first count whose bed was due in an earlier summer. Any later count's gap
// shows in the year of the one before it.
pub data Harvest {
  key year: Int,
  planted: Bulbs?,
  counted: Bulbs,
  sent: Bulbs = 0,
  is_late_first: Bool = false,
}

// The bulbs that were in the ground, and the summer in which they were due.
pub data Planting { bulbs: Bulbs, summer: Int }

// `is_open` says whether it takes new orders. The latest harvest comes last, and `total_sent` is
// the bulbs in its confirmed and posted orders, of all the years. `before_count` is what undoing
// the latest count goes back to.
pub data Variety {
  profile: Profile,
  bed: Bed,
  is_open: Bool = true,
  harvests: List<Harvest> = [],
  total_sent: Int = 0,
  before_count: Planting? = none,
}

// This year's harvest, once the variety has been counted.
pub fn Variety.current_harvest(self, year: Int) -> Harvest? {
  claim result == (if @harvests.last()?.year == year { @harvests.last() } else { none })

  latest = try @harvests.last()
  if latest.year == year { latest } else { none }
}

pub fn Variety.is_lifted_in(self, year: Int) -> Bool {
  // The rules call this too, so only this claim would notice a mistake in it.
  claim result == (@bed.is_lifted and @harvests.last()?.year == year)

  @bed.is_lifted and @current_harvest(year) is not none
}

// A second count in a year corrects the first. It's of all the bulbs that came up, including any
// that have been handed over since. It sets the bed's number, so it mustn't replace one that she
// has edited since replanting.
pub fn Variety.count(edit self, counted: Bulbs, year: Int) {
  // The rules would hold if a count were refused, or another number were saved in its place.
  spec sent = old @current_harvest(year)?.sent else 0
  spec is_edited = old (not @bed.is_lifted
    and @current_harvest(year) is some(first)
    and @bed.bulbs + first.sent != first.counted)
  claim succeeds
    == (counted >= sent and not is_edited and (old @harvests.last()?.year else year) <= year)
  claim if succeeds {
    @is_lifted_in(year)
      and @current_harvest(year)?.counted == counted
      and @bed.bulbs == counted - sent
  }

  // This happens if the clock is set back into last year.
  if @harvests.last() is some(latest) and latest.year > year {
    fail calls.invalid("{@profile.name} has already been counted in {latest.year}.")
  }

  if @current_harvest(year) is some(earlier) {
    left = earlier.counted - earlier.sent
    if not @bed.is_lifted and @bed.bulbs != left {
      fail calls.invalid(
        "The number of bulbs has been edited since planting. Edit that number instead, or put it back to {left} first."
      )
    }
  } else {
    planted = if @bed.summer <= year { some(@bed.bulbs) } else { none }
    is_late_first = @harvests.is_empty() and @bed.summer < year
    @harvests.push(Harvest { year, planted, counted, is_late_first })
    @before_count = Planting { bulbs: @bed.bulbs, summer: @bed.summer }
  }

  edit harvest = @harvests[@harvests.size - 1]
  bulbs = Bulbs.of(counted - harvest.sent)
    else fail calls.invalid("Include the {harvest.sent} that you've handed over.", field: "counted")

  harvest.counted = counted
  @bed = Bed { ..@bed, bulbs, summer: year, is_lifted: true }
}

pub fn Variety.undo_count(edit self, year: Int) {
  harvest = @current_harvest(year) else fail calls.invalid("There's no count for this year.")
  if harvest.sent > 0 {
    fail calls.invalid("Bulbs have been handed over from this count.")
  }

  // The first release didn't save `before_count`.
  best_guess = Planting { bulbs: harvest.planted else harvest.counted, summer: year }
  Planting { bulbs, summer } = (@before_count.take() else best_guess)
  @harvests.retain(other => other.year != year)
  @bed = Bed { ..@bed, bulbs, summer, is_lifted: false }
}

// Nothing calls this. It proves that any bed in the ground can be counted, corrected and undone,
// and that it's then just as it would have been, on any day.
pub fn undoing_restores_the_bed(
  original: Variety,
  year: Int,
  counted: Bulbs,
  corrected: Bulbs?,
  day: time.Date,
) -> Bool fails nothing {
  claim result

  is_in_the_ground = not original.bed.as_of(day).is_lifted
  if not is_in_the_ground or original.harvests.any(harvest => harvest.year >= year) { return true }

  var variety = copy original
  {
    variety.count(counted, year)
    if corrected is some(correction) { variety.count(correction, year) }
    variety.undo_count(year)
  } catch _ {
    return false
  }

  variety.bed.as_of(day) == original.bed.as_of(day) and variety.harvests == original.harvests
}

// Takes an order's bulbs off this year's count. The rules would hold if every handover were
// refused, so this claims exactly when one is.
pub fn Variety.take_out(edit self, quantity: Quantity, year: Int) {
  claim succeeds
    == old (@bed.is_lifted
      and @harvests.last()?.year == year
      and @bed.bulbs - quantity >= @bed.keep)

  if not @is_lifted_in(year) {
    fail calls.invalid("{@profile.name} is in the ground. Dig it and enter the count first.")
  }

  if quantity > @bed.spare() {
    fail calls.invalid("That would take {@profile.name} below the {@bed.keep} bulbs that you keep.")
  }

  @bed.bulbs -= quantity
  @harvests[@harvests.size - 1].sent += quantity
  @total_sent += quantity
}

pub fn Variety.put_back(edit self, quantity: Quantity) {
  claim @bed.bulbs == old @bed.bulbs + quantity
  claim (old @harvests).last() is some(was)
    and @harvests.last() is some(now)
    and (now.year, now.counted) == (was.year, was.counted)
    and now.sent == was.sent - quantity

  @bed.bulbs += quantity
  @harvests[@harvests.size - 1].sent -= quantity
  @total_sent -= quantity
}
