import ./tracks { track_days }
import ./weeks { day }

// The day of January on which the clock starts, for a case that was filed on the 1st.
fn clock_day(days: TrackDays) -> Int? {
  case = Timeline {
    filed: day("2027-01-01"),
    decided: none,
    confirmed_at: Moment.epoch(),
    track_days: days,
  }

  case.clock_start().map(start => Int(start.day))
}

test clock_day {
  track_days()                                        => 1
  track_days(fast_tracked: "2027-01-05")              => 5
  track_days(asked: "2027-01-05")                     => none
  track_days(asked: "2027-01-05", sent: "2027-01-07") => 7
  track_days(fast_tracked: "2027-01-09", asked: "2027-01-05") => none
  track_days(fast_tracked: "2027-01-09", asked: "2027-01-05", sent: "2027-01-07") => 9
  track_days(fast_tracked: "2027-01-03", asked: "2027-01-05", sent: "2027-01-07") => 7
}
