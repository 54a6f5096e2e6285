// The dates of one case, which say nothing of whose it is.
import time { Date }
import ./tracks { Track, TrackDays }
import ./weeks { Week, week_of }

pub const silent_after = 24h * 30
pub const remind_after = silent_after - 24h * 7

pub data Timeline {
  filed: Date,
  decided: Date?,
  confirmed_at: Moment,
  track_days: TrackDays = TrackDays {},
}

pub type Status = decided | waiting | silent

pub fn Timeline.week(self) -> Week {
  // The counting and its claims both call this, so only this claim would notice a mistake in it.
  claim result == week_of(@filed)

  week_of(@filed)
}

pub fn Timeline.track(self) -> Track { @track_days.track() }

pub fn Timeline.status(self, now: Moment) -> Status {
  claim (result is :decided) == (@decided is not none)
  claim (result is :silent) == (@decided is none and now - @confirmed_at >= 720h)

  if @decided is not none { return :decided }
  if now - @confirmed_at < silent_after { :waiting } else { :silent }
}
