// An order as it's saved. Orders are numbered as they come, so a variety's line is just its waiting
// orders, from the lowest number to the highest.
import time
import ../share/forecast { Quantity }

pub type Reason = Text
  where not it.is_blank() and it.char_count() <= 300, "Say why, in up to 300 characters."

// `year` is that of the harvest that the bulbs came from.
pub type Status =
  | waiting
  | confirmed(year: Int)
  | posted(year: Int)
  | canceled
  | declined(reason: Reason)

// `first_estimate` is the likely year on the day that it was placed.
pub data Order {
  variety_id: Text,
  collector_id: Text,
  quantity: Quantity,
  placed_on: time.Date,
  first_estimate: Int?,
  status: Status = :waiting,
}

pub fn Order.is_closed(self) -> Bool { @status is :posted(_) | :canceled | :declined(_) }

pub fn Order.is_served(self) -> Bool { @status is :confirmed(_) | :posted(_) }

// Whether it was confirmed in an earlier year, and still hasn't been posted.
pub fn Order.is_overdue(self, year: Int) -> Bool { @status is :confirmed(dug_in) and dug_in < year }
