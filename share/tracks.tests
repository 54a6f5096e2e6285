import ./weeks { day }

pub fn track_days(fast_tracked: Str? = none, asked: Str? = none, sent: Str? = none) -> TrackDays {
  TrackDays {
    fast_tracked: fast_tracked.map(text => day(text)),
    asked: asked.map(text => day(text)),
    sent: sent.map(text => day(text)),
  }
}
