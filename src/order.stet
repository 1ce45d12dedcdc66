// An order as it's saved. Orders are numbered as they come, so a variety's line is just its waiting
// orders, from the lowest number to the highest.
import time
import ../share/forecast { Quantity, Wish }
import ../share/offer { Offer }

pub type Reason = Text
  where not it.is_blank() and it.char_count() <= 300, "Say why, in up to 300 characters."

// `year` is that of the harvest that the bulbs came from.
pub type Status =
  | waiting
  | confirmed(year: Int)
  | posted(year: Int)
  | canceled
  | declined(reason: Reason)

// `first_estimate` is the likely year on the day that it was placed. Nothing is saved when an offer
// lapses or the year ends, so read `offer` and `lapsed_in` from `as_of`.
pub data Order {
  variety_id: Text,
  collector_id: Text,
  quantity: Quantity,
  placed_on: time.Date,
  first_estimate: Int?,
  status: Status = :waiting,
  offer: Offer = :not_made,
  lapsed_in: List<Int> = [],
}

// The order as it stands today. The grower's decisions save this for each order that they pass
// over, so that setting the clock back doesn't reopen its offer.
pub fn Order.as_of(self, today: time.Date) -> Order {
  // The rules call this too, so only these claims would notice a mistake in it.
  claim result == Order { ..self, offer: result.offer, lapsed_in: result.lapsed_in }
  claim match @offer {
    :not_made => result.offer is :not_made
    :open(day) if today <= day => result.offer == @offer
    :open(day) =>
      result.offer == (if day.year == today.year { :sat_out(day.year) } else { :not_made })
    :accepted(day) => result.offer == (if today.year <= day.year { @offer } else { :not_made })
    :sat_out(year) => result.offer == (if today.year <= year { @offer } else { :not_made })
  }

  claim if @offer is :open(day) and day < today {
    result.lapsed_in == @lapsed_in + [Int(day.year)]
  } else {
    result.lapsed_in == @lapsed_in
  }

  var order = copy self
  if @offer is :open(last_day) and last_day < today {
    order.offer = :sat_out(last_day.year)
    order.lapsed_in.push(last_day.year)
  }

  is_over = match order.offer {
    :accepted(last_day) => last_day.year < today.year
    :sat_out(year) => year < today.year
    :not_made | :open(_) => false
  }

  if is_over { order.offer = :not_made }
  order
}

pub fn Order.wish(self, today: time.Date) -> Wish {
  Wish { quantity: @quantity, sits_out_in: @as_of(today).offer.sits_out_in() }
}

// An order has no offer when it leaves the line, or comes back to it.
pub fn Order.with_status(self, status: Status, today: time.Date) -> Order {
  Order { ..@as_of(today), status, offer: :not_made }
}

pub fn Order.is_closed(self) -> Bool { @status is :posted(_) | :canceled | :declined(_) }

pub fn Order.is_served(self) -> Bool { @status is :confirmed(_) | :posted(_) }

// Whether it was confirmed in an earlier year, and still hasn't been posted.
pub fn Order.is_overdue(self, year: Int) -> Bool { @status is :confirmed(dug_in) and dug_in < year }
