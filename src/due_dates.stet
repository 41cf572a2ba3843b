// Comparing due dates, which are optional. Having none counts as later than any day.
import time

pub fn is_earlier(due: time.Date?, other: time.Date?) -> Bool {
  day = due else return false
  other_day = other else return true
  day < other_day
}

pub fn sort_key(due: time.Date?) -> (Int, Int, Int, Int) {
  if due is some(day) { (0, day.year, day.month, day.day) } else { (1, 0, 0, 0) }
}
