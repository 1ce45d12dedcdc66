// The date in the garden, which is in the Netherlands wherever the server and the collectors are.
import time
import tzdata

pub fn today(now: Moment) -> time.Date {
  tzdata.load("Europe/Amsterdam")?.to_local(now).date else panic("that zone is built in")
}
