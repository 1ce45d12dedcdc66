// Projects a bed forward summer by summer, taking out the orders that it fills along the way. In
// this file a line is just the sizes of its orders, from the front to the back.
import ./bed { Bed, Bulbs, grown, is_rounded_down }

// The most bulbs of one variety that a collector can be waiting for.
pub const max_quantity = 10

pub type Quantity = Int where 1 <= it <= max_quantity, "Ask for 1 to 10 bulbs."

// How many summers a forecast covers.
pub const horizon = 30

// `served` counts the orders that have been filled in this summer or an earlier one.
pub data Summer { year: Int, dug: Bulbs, replanted: Bulbs, served: Size }

pub fn Summer.sent(self) -> Int { @dug - @replanted }

// How many orders the spare bulbs can fill, going from the front and skipping nobody.
pub fn fillable(line: [Quantity], spare: Bulbs) -> Size {
  claim result <= line.size and total(line[..result]) <= spare
  claim result == line.size or total(line[..result]) + line[result] > spare

  var left = spare
  for position, quantity in line {
    if quantity > left { return position }
    left -= quantity
  }

  line.size
}

pub fn total(line: [Quantity]) -> Int {
  // The code and its claims both call this, so only this claim would notice a mistake in it.
  claim result == line.sum()

  line.sum(quantity => Int(quantity))
}

pub fn project(bed: Bed, line: [Quantity]) -> List<Summer> {
  claim result.size == horizon
  claim every i in 0..horizon { result[i].year == bed.summer + i }

  // It starts from the real count, and each year only what was replanted multiplies.
  claim if bed.is_lifted {
    result[0].dug == bed.bulbs
  } else {
    is_rounded_down(result[0].dug, bed.bulbs, bed.growth)
  }

  claim every i in 1..horizon {
    is_rounded_down(result[i].dug, result[i - 1].replanted, bed.growth)
  }

  // Each summer takes up the line where the one before left it.
  claim is_fair(result[0], bed.keep, line, 0)
  claim every i in 1..horizon { is_fair(result[i], bed.keep, line, result[i - 1].served) }

  // Nobody is given hope of a bulb that the grower has to keep.
  claim every summer in result { summer.replanted >= min(summer.dug, bed.keep) }

  first_dug = if bed.is_lifted { bed.bulbs } else { grown(bed.bulbs, bed.growth) }
  var summers: List<Summer> = [share_out(bed.summer, first_dug, bed.keep, line, 0)]
  for i in 1..horizon {
    Summer { replanted, served, .. } = summers[i - 1]
    summers.push(share_out(bed.summer + i, grown(replanted, bed.growth), bed.keep, line, served))
  }

  summers
}

fn share_out(year: Int, dug: Bulbs, keep: Bulbs, line: [Quantity], served: Size) -> Summer {
  require served <= line.size
  claim result.year == year and result.dug == dug and is_fair(result, keep, line, served)

  waiting = line[served..]
  filled = fillable(waiting, max(0, dug - keep))
  Summer { year, dug, replanted: dug - total(waiting[..filled]), served: served + filled }
}

// A summer sends just the next orders in the line, and stops at the first that doesn't fit.
spec fn is_fair(summer: Summer, keep: Bulbs, line: [Quantity], served_before: Int) -> Bool {
  0 <= served_before <= summer.served <= line.size
    and summer.dug - summer.replanted == total(line[served_before..summer.served])
    and summer.replanted >= min(summer.dug, keep)
    and (summer.served == line.size or summer.replanted - line[summer.served] < keep)
}

// The year in which the order at this position is filled, or none if that's beyond the forecast.
pub fn likely_year(summers: [Summer], position: Int) -> Int? {
  claim (result is none) == (every summer in summers { summer.served <= position })
  claim every i, summer in summers {
    if position < summer.served
        and (every earlier in 0..i { summers[earlier].served <= position }) {
      result == summer.year
    }
  }

  summers.first_where(summer => summer.served > position)?.year
}

pub fn likely_years(bed: Bed, line: [Quantity]) -> List<Int?> {
  claim result.size == line.size
  claim every position in 0..line.size {
    result[position] == likely_year(project(bed, line), position)
  }

  // An order that fits in the bulbs that are spare now is given this summer, and no other is.
  claim if bed.is_lifted {
    every position in 0..line.size {
      (result[position] == bed.summer) == (bed.bulbs - total(line[..position + 1]) >= bed.keep)
    }
  }

  // Nobody is told an earlier year than someone who is ahead of them.
  claim every behind in 0..line.size {
    every ahead in 0..behind {
      if result[behind] is some(later) { result[ahead] is some(earlier) and earlier <= later }
    }
  }

  summers = project(bed, line)
  List.filled_by(line.size, position => likely_year(summers, position))
}

// The likely year of an order that joined the back of the line now.
pub fn year_if_ordered(bed: Bed, line: [Quantity], quantity: Quantity) -> Int? {
  claim every joined: List<Quantity> {
    if joined == line + [quantity] { result == likely_years(bed, joined)[line.size] }
  }

  likely_year(project(bed, line + [quantity]), line.size)
}

// Whatever is ordered behind someone, their year stays the same.
pub proof fn later_orders_delay_nobody(bed: Bed, line: [Quantity], ahead: Size) {
  require ahead <= line.size
  claim every position in 0..ahead {
    likely_years(bed, line)[position] == likely_years(bed, line[..ahead])[position]
  }

  prove every i in 0..horizon {
    are_in_step(project(bed, line)[i], project(bed, line[..ahead])[i], ahead)
  } by {
    forecasts_keep_in_step(bed, line, ahead, i)
  }
}

// The forecasts for a line and for its front agree until all of that front has been served.
spec fn are_in_step(whole: Summer, front: Summer, ahead: Int) -> Bool {
  front.served == min(whole.served, ahead)
    and (front.served == ahead or front.replanted == whole.replanted)
}

proof fn forecasts_keep_in_step(bed: Bed, line: [Quantity], ahead: Size, i: Int) {
  require ahead <= line.size and 0 <= i < horizon
  claim are_in_step(project(bed, line)[i], project(bed, line[..ahead])[i], ahead)

  whole = project(bed, line)
  front = project(bed, line[..ahead])
  if i > 0 { forecasts_keep_in_step(bed, line, ahead, i - 1) }
  served = if i > 0 { whole[i - 1].served } else { 0 }
  if served < ahead {
    summer_keeps_in_step(whole[i], front[i], bed.keep, line, ahead, served)
  }
}

proof fn summer_keeps_in_step(
  whole: Summer,
  front: Summer,
  keep: Bulbs,
  line: [Quantity],
  ahead: Size,
  served: Int,
) {
  require ahead <= line.size and whole.dug == front.dug
  require is_fair(whole, keep, line, served) and is_fair(front, keep, line[..ahead], served)
  claim are_in_step(whole, front, ahead)
}
