// The server doesn't know the cannery's time zone, so a day has come once it has anywhere.
import calls
import time

// No time zone is further ahead of UTC than this.
const furthest_zone = 14h

pub fn check_has_come(day: time.Date, now: Moment, field: Str) {
  if day > time.date(now + furthest_zone) {
    fail calls.invalid("That day hasn't come yet.", field: field)
  }
}
