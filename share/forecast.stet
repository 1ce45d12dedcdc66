// Projects a bed forward summer by summer, taking out the orders that it fills along the way. In
// this file a line is just what its orders wish for, from the front to the back.
import ./bed { Bed, Bulbs, grown, is_rounded_down }

// The most bulbs of one variety that a collector can be waiting for.
pub const max_quantity = 10

pub type Quantity = Int where 1 <= it <= max_quantity, "Ask for 1 to 10 bulbs."

// An order can only sit out the current year, so the only summer that it can miss is the first.
pub data Wish { quantity: Quantity, sits_out_in: Int? = none }

pub fn Wish.misses_summer(self, bed: Bed) -> Bool { @sits_out_in == bed.summer }

// What an order asks of one summer. That's nothing if it sits out, or has already been filled.
pub type Share = Int where 0 <= it <= max_quantity

// How many summers a forecast covers.
pub const horizon = 30

// `reached` counts the orders, from the front, that this summer has filled or has passed.
pub data Summer { year: Int, dug: Bulbs, replanted: Bulbs, reached: Size }

pub fn Summer.sent(self) -> Int { @dug - @replanted }

// How many shares the spare bulbs can fill, going from the front and skipping nobody.
fn fillable(shares: [Share], spare: Bulbs) -> Size {
  claim result <= shares.size and total(shares[..result]) <= spare
  claim result == shares.size or total(shares[..result]) + shares[result] > spare

  var left = spare
  for position, share in shares {
    if share > left { return position }
    left -= share
  }

  shares.size
}

pub fn total(shares: [Share]) -> Int {
  // The code and its claims both call this, so only this claim would notice a mistake in it.
  claim result == shares.sum()

  shares.sum(share => Int(share))
}

pub fn first_shares(bed: Bed, line: [Wish]) -> List<Share> {
  claim result.size == line.size and every i in 0..line.size {
    result[i] == (if line[i].sits_out_in == bed.summer { 0 } else { line[i].quantity })
  }

  line.map(wish => if wish.misses_summer(bed) { Share(0) } else { Share(wish.quantity) })
}

// What's left for the other summers, once the first has reached this far.
fn later_shares(bed: Bed, line: [Wish], reached: Size) -> List<Share> {
  claim result.size == line.size and every i in 0..line.size {
    result[i] == line[i].quantity - (if i < reached { first_shares(bed, line)[i] } else { 0 })
  }

  List.filled_by(line.size, i => {
    if i < reached and not line[i].misses_summer(bed) { Share(0) } else { Share(line[i].quantity) }
  })
}

// How far down the line the lifted spare bulbs go, passing the orders that sit out.
pub fn within_reach(bed: Bed, line: [Wish]) -> Size {
  claim result <= line.size and every position in 0..line.size {
    (position < result)
      == (bed.is_lifted and total(first_shares(bed, line)[..position + 1]) <= bed.spare())
  }

  if bed.is_lifted { fillable(first_shares(bed, line), bed.spare()) } else { 0 }
}

pub fn project(bed: Bed, line: [Wish]) -> List<Summer> {
  claim result.size == horizon
  claim every i in 0..horizon { result[i].year == bed.summer + i }

  // It starts from the real count, and each year only what was replanted multiplies.
  claim if bed.is_lifted {
    result[0].dug == bed.bulbs
  } else {
    is_rounded_down(result[0].dug, bed.bulbs, bed.growth)
  }

  claim every i in 1..horizon {
    is_rounded_down(result[i].dug, result[i - 1].replanted, bed.growth)
  }

  // The second summer goes back for those who sat out, and each one after it takes up the line
  // where the one before left it.
  claim is_fair(result[0], bed.keep, first_shares(bed, line), 0)
  claim every i in 1..horizon {
    is_fair(result[i], bed.keep, later_shares(bed, line, result[0].reached), start_of(result, i))
  }

  // Nobody is given hope of a bulb that the grower has to keep.
  claim every summer in result { summer.replanted >= min(summer.dug, bed.keep) }

  first_dug = if bed.is_lifted { bed.bulbs } else { grown(bed.bulbs, bed.growth) }
  first = share_out(bed.summer, first_dug, bed.keep, first_shares(bed, line), 0)
  shares = later_shares(bed, line, first.reached)
  var summers: List<Summer> = [first]
  for i in 1..horizon {
    Summer { replanted, reached, .. } = summers[i - 1]
    start = if i == 1 { 0 } else { reached }
    summers.push(share_out(bed.summer + i, grown(replanted, bed.growth), bed.keep, shares, start))
  }

  summers
}

spec fn start_of(summers: [Summer], i: Int) -> Int {
  if i <= 1 { 0 } else { summers[i - 1].reached }
}

fn share_out(year: Int, dug: Bulbs, keep: Bulbs, shares: [Share], start: Size) -> Summer {
  require start <= shares.size
  claim result.year == year and result.dug == dug and is_fair(result, keep, shares, start)

  waiting = shares[start..]
  filled = fillable(waiting, max(0, dug - keep))
  Summer { year, dug, replanted: dug - total(waiting[..filled]), reached: start + filled }
}

// A summer sends just the next shares in the line, and stops at the first that doesn't fit.
spec fn is_fair(summer: Summer, keep: Bulbs, shares: [Share], start: Int) -> Bool {
  0 <= start <= summer.reached <= shares.size
    and summer.dug - summer.replanted == total(shares[start..summer.reached])
    and summer.replanted >= min(summer.dug, keep)
    and (summer.reached == shares.size
      or (shares[summer.reached] > 0 and summer.replanted - shares[summer.reached] < keep))
}

// The year in which the order at this position is filled, or none if that's beyond the forecast.
pub fn likely_year(summers: [Summer], position: Int, misses_first: Bool) -> Int? {
  spec from = if misses_first { 1 } else { 0 }
  claim (result is none) == (every i in from..summers.size { summers[i].reached <= position })
  claim every i in from..summers.size {
    if position < summers[i].reached
        and (every earlier in from..i { summers[earlier].reached <= position }) {
      result == summers[i].year
    }
  }

  candidates = if misses_first and not summers.is_empty() { summers[1..] } else { summers }
  candidates.first_where(summer => summer.reached > position)?.year
}

pub fn likely_years(bed: Bed, line: [Wish]) -> List<Int?> {
  claim result.size == line.size
  claim every position in 0..line.size {
    result[position] == likely_year(project(bed, line), position, line[position].misses_summer(bed))
  }

  // Nobody is promised the summer that they sit out.
  claim every position in 0..line.size {
    if line[position].sits_out_in == bed.summer { result[position] != bed.summer }
  }

  // Any other order that fits in the bulbs that are spare now is given this summer, and no other
  // is.
  claim if bed.is_lifted {
    every position in 0..line.size {
      if not line[position].misses_summer(bed) {
        (result[position] == bed.summer)
          == (bed.bulbs - total(first_shares(bed, line)[..position + 1]) >= bed.keep)
      }
    }
  }

  // Nobody is told an earlier year than someone who is ahead of them, unless that one sits it out.
  claim every behind in 0..line.size {
    every ahead in 0..behind {
      if result[behind] is some(later) and line[ahead].sits_out_in != later {
        result[ahead] is some(earlier) and earlier <= later
      }
    }
  }

  summers = project(bed, line)
  List.filled_by(line.size, i => likely_year(summers, i, line[i].misses_summer(bed)))
}

// The likely year of an order that joined the back of the line now.
pub fn year_if_ordered(bed: Bed, line: [Wish], quantity: Quantity) -> Int? {
  claim every joined: List<Wish> {
    if joined == line + [Wish { quantity }] { result == likely_years(bed, joined)[line.size] }
  }

  likely_year(project(bed, line + [Wish { quantity }]), line.size, false)
}

// The likely year of the order at this position, if it sat out `year`.
pub fn year_if_sitting_out(bed: Bed, line: [Wish], position: Size, year: Int) -> Int? {
  require position < line.size
  claim every changed: List<Wish> {
    if changed
        == line[..position]
          + [Wish { ..line[position], sits_out_in: year }]
          + line[position + 1..] {
      result == likely_years(bed, changed)[position]
    }
  }

  var changed = line.list()
  changed[position].sits_out_in = year
  likely_year(project(bed, changed), position, changed[position].misses_summer(bed))
}

// Whatever is ordered behind someone, their year stays the same, unless they sit out.
pub proof fn later_orders_delay_nobody(bed: Bed, line: [Wish], ahead: Size) {
  require ahead <= line.size
  claim every position in 0..ahead {
    if not line[position].misses_summer(bed) {
      likely_years(bed, line)[position] == likely_years(bed, line[..ahead])[position]
    }
  }

  proof first_summers_keep_in_step(bed, line, ahead)
  prove every i in 0..horizon {
    project(bed, line)[0].reached >= ahead
      or are_in_step(project(bed, line)[i], project(bed, line[..ahead])[i], ahead)
  } by {
    if project(bed, line)[0].reached < ahead { forecasts_keep_in_step(bed, line, ahead, i) }
  }

  prove every position in 0..ahead {
    likely_year(project(bed, line), position, false)
      == likely_year(project(bed, line[..ahead]), position, false)
  } by {
    if project(bed, line)[0].reached < ahead {
      years_keep_in_step(project(bed, line), project(bed, line[..ahead]), ahead, position)
    }
  }
}

proof fn years_keep_in_step(whole: [Summer], front: [Summer], ahead: Size, position: Int) {
  require 0 <= position < ahead and whole.size == front.size
  require every i in 0..whole.size {
    whole[i].year == front[i].year and are_in_step(whole[i], front[i], ahead)
  }

  claim likely_year(whole, position, false) == likely_year(front, position, false)

  if whole.find_where(summer => summer.reached > position) is some(first) {
    prove likely_year(whole, position, false) == whole[first].year
    prove likely_year(front, position, false) == front[first].year
  }
}

// The forecasts for a line and for its front agree until all of that front has been reached.
spec fn are_in_step(whole: Summer, front: Summer, ahead: Int) -> Bool {
  front.reached == min(whole.reached, ahead)
    and (front.reached == ahead or front.replanted == whole.replanted)
}

proof fn first_summers_keep_in_step(bed: Bed, line: [Wish], ahead: Size) {
  require ahead <= line.size
  claim are_in_step(project(bed, line)[0], project(bed, line[..ahead])[0], ahead)

  shares = first_shares(bed, line)
  prove identical(first_shares(bed, line[..ahead]), shares[..ahead])
  summer_keeps_in_step(
    project(bed, line)[0],
    project(bed, line[..ahead])[0],
    bed.keep,
    shares,
    ahead,
    0,
  )
}

proof fn forecasts_keep_in_step(bed: Bed, line: [Wish], ahead: Size, i: Int) {
  require project(bed, line)[0].reached < ahead <= line.size and 0 <= i < horizon
  claim are_in_step(project(bed, line)[i], project(bed, line[..ahead])[i], ahead)

  whole = project(bed, line)
  front = project(bed, line[..ahead])
  first_summers_keep_in_step(bed, line, ahead)
  if i > 0 {
    forecasts_keep_in_step(bed, line, ahead, i - 1)
    shares = later_shares(bed, line, whole[0].reached)
    prove identical(later_shares(bed, line[..ahead], front[0].reached), shares[..ahead])
    if start_of(whole, i) < ahead {
      summer_keeps_in_step(whole[i], front[i], bed.keep, shares, ahead, start_of(whole, i))
    }
  }
}

proof fn summer_keeps_in_step(
  whole: Summer,
  front: Summer,
  keep: Bulbs,
  shares: [Share],
  ahead: Size,
  start: Int,
) {
  require ahead <= shares.size and whole.dug == front.dug
  require is_fair(whole, keep, shares, start) and is_fair(front, keep, shares[..ahead], start)
  claim are_in_step(whole, front, ahead)
}
