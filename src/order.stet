// An order as it's saved. Orders are numbered as they come, so a variety's line is just its waiting
// orders, from the lowest number to the highest.
import time
import ../share/forecast { Quantity }

pub type Reason = Text
  where not it.is_blank() and it.char_count() <= 300, "Say why, in up to 300 characters."

pub type Status = waiting | canceled | declined(reason: Reason)

// `first_estimate` is the likely year on the day that it was placed.
pub data Order {
  variety_id: Text,
  collector_id: Text,
  quantity: Quantity,
  placed_on: time.Date,
  first_estimate: Int?,
  status: Status = :waiting,
}

pub fn Order.is_closed(self) -> Bool { @status is :canceled | :declined(_) }
