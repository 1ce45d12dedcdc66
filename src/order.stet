// An order as it's saved. Orders are numbered as they come, so a variety's line is just its waiting
// orders, from the lowest number to the highest.
import time
import ../share/forecast { Quantity, Wish }
import ../share/offer { Offer }

pub type Reason = Text
  where not it.is_blank() and it.char_count() <= 300, "Say why, in up to 300 characters."

// `year` is that of the harvest that the bulbs came from.
pub type Status =
  | waiting
  | confirmed(year: Int)
  | posted(year: Int)
  | canceled
  | declined(reason: Reason)

// `first_estimate` is the likely year on the day that it was placed. Nothing is saved when an offer
// lapses or the year ends, so read `offer` through `as_of`, and `lapsed_in` through `lapses`.
// `chose_to_sit_out_in` tells a choice from a lapse in a year that has had both.
pub data Order {
  variety_id: Text,
  collector_id: Text,
  quantity: Quantity,
  placed_on: time.Date,
  first_estimate: Int?,
  status: Status = :waiting,
  offer: Offer = :not_made,
  lapsed_in: List<Int> = [],
  chose_to_sit_out_in: Int? = none,
}

// The years in which its offers have lapsed, each listed once.
pub fn Order.lapses(self, today: time.Date) -> List<Int> {
  // The rules call this too, so only these claims would notice a mistake in it.
  claim every year: Int {
    result.has(year)
      == (@lapsed_in.has(year) or (@offer is :open(day) and day < today and day.year == year))
  }

  claim result == @lapsed_in
    or (result.last() is some(added)
      and not @lapsed_in.has(added)
      and result == @lapsed_in + [added])

  if @offer is :open(day) and day < today and not @lapsed_in.has(day.year) {
    @lapsed_in + [Int(day.year)]
  } else {
    @lapsed_in
  }
}

// Whether it's sitting this year out because the last day went by, and not by choice. Earlier
// releases didn't save `chose_to_sit_out_in`, but there a year never had both.
pub fn Order.has_lapsed(self, today: time.Date) -> Bool {
  // The rules call this too, so only this claim would notice a mistake in it.
  claim result
    == (@chose_to_sit_out_in != today.year and match @offer {
      :open(day) => day < today and day.year == today.year
      :sat_out(year) => year == today.year and @lapsed_in.has(year)
      else => false
    })

  @offer.as_of(today) == :sat_out(today.year)
    and @lapses(today).has(today.year)
    and @chose_to_sit_out_in != today.year
}

// Change an offer only through this or `with_status`, which keep the record of its lapse.
pub fn Order.set_offer(edit self, offer: Offer, today: time.Date) {
  @lapsed_in = @lapses(today)
  @offer = offer
}

pub fn Order.wish(self, today: time.Date) -> Wish {
  // The estimates and their claims both call this, so only this claim would notice a mistake in it.
  claim result.quantity == @quantity
  claim every year: Int {
    (result.sits_out_in == year) == (@offer.as_of(today) == :sat_out(year))
  }

  Wish { quantity: @quantity, sits_out_in: @offer.as_of(today).sits_out_in() }
}

// An order has no offer when it leaves the line, or comes back to it.
pub fn Order.with_status(self, status: Status, today: time.Date) -> Order {
  Order { ..self, status, offer: :not_made, lapsed_in: @lapses(today) }
}

pub fn Order.is_closed(self) -> Bool { @status is :posted(_) | :canceled | :declined(_) }

pub fn Order.is_served(self) -> Bool { @status is :confirmed(_) | :posted(_) }

// Whether it was confirmed in an earlier year, and still hasn't been posted.
pub fn Order.is_overdue(self, year: Int) -> Bool { @status is :confirmed(dug_in) and dug_in < year }
