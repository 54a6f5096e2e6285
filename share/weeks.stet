// Filing weeks, which run from Monday to Sunday.
import time { Date }

// Weeks are numbered, so that one can be subtracted from another. Week 0 holds January 1, 1970.
pub type Week = Int where -102_790 <= it <= 418_985

pub fn week_of(day: Date) -> Week {
  // The week's Monday is as many days back as the day's place in its week.
  claim result * 7 - 3 == day.day_number() - (day.weekday() - 1)

  (day.day_number() + 3).floor_div(7)  // Day 0 was a Thursday, three days after a Monday.
}

pub fn monday_of(week: Week) -> Date { Date.from_day_number(week * 7 - 3) }
