// The day that an ad is due, which turns red once it has passed where the reader is.
import locale
import time

var today = locale.local_date(Clock.now())

// A screen may be left open overnight.
pub fn follow_the_calendar() {
  loop {
    await sleep(10m)
    @today = locale.local_date(Clock.now())
  }
}

// `is_met` says that the ad is assembled, so it can't be late.
pub view DueDate(due: time.Date?, is_met: Bool = false) {
  day = due else return
  text = locale.date(day, if @today?.year == day.year { :month_and_day } else { :medium })
  remark = lateness(due, is_met)

  <span class.danger={not remark.is_empty()}>"{text}{remark}"</span>
}

// What follows the day.
pub fn lateness(due: time.Date?, is_met: Bool = false) -> Str {
  if not is_met and due is some(day) and @today is some(today) and day < today {
    ", late"
  } else {
    ""
  }
}
