// The dates of one case, which say nothing of whose it is.
import time { Date }
import ./tracks { Track, TrackDays }
import ./weeks { Week, week_of }

pub const silent_after = 24h * 30
pub const remind_after = silent_after - 24h * 7

pub data Timeline {
  filed: Date,
  decided: Date?,
  confirmed_at: Moment,
  track_days: TrackDays = TrackDays {},
}

pub type Status = decided | waiting | silent

pub fn Timeline.week(self) -> Week {
  // The counting and its claims both call this, so only this claim would notice a mistake in it.
  claim result == week_of(@filed)

  week_of(@filed)
}

pub fn Timeline.track(self) -> Track { @track_days.track() }

// The day that the case's wait is measured from. It has none while the office waits for papers.
pub fn Timeline.clock_start(self) -> Date? {
  spec days = [some(@filed), @track_days.fast_tracked, @track_days.sent]
  claim (result is none) == (@track_days.asked is not none and @track_days.sent is none)
  claim if result is some(start) {
    days.has(start) and every day in days { (day else start) <= start }
  }

  if @track_days.awaits_papers() { return none }
  max(@filed, max(@track_days.fast_tracked else @filed, @track_days.sent else @filed))
}

pub fn Timeline.status(self, now: Moment) -> Status {
  claim (result is :decided) == (@decided is not none)
  claim (result is :silent) == (@decided is none and now - @confirmed_at >= 720h)

  if @decided is not none { return :decided }
  if now - @confirmed_at < silent_after { :waiting } else { :silent }
}
