// The days that take a case out of the ordinary line.
import time { Date }

// `asked` is when the office last asked for papers, and `sent` is when those were sent.
pub data TrackDays { fast_tracked: Date? = none, asked: Date? = none, sent: Date? = none }

pub fn TrackDays.are_in_order(self, filed: Date, decided: Date?) -> Bool {
  is_during(@fast_tracked, filed, decided)
    and is_during(@asked, filed, decided)
    and (@sent is none or (@asked is some(asked) and is_during(@sent, asked, decided)))
}

fn is_during(day: Date?, first: Date, last: Date?) -> Bool {
  given = day else return true
  first <= given <= (last else given)
}
