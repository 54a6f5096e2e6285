// The days that take a case out of the ordinary line.
import time { Date }

// `asked` is when the office last asked for papers, and `sent` is when those were sent.
pub data TrackDays { fast_tracked: Date? = none, asked: Date? = none, sent: Date? = none }

pub type Track = ordinary | papers | fast

pub fn TrackDays.track(self) -> Track {
  claim (result is :fast) == (@fast_tracked is not none)
  claim (result is :ordinary) == (@fast_tracked is none and @asked is none)

  if @fast_tracked is not none { return :fast }
  if @asked is not none { :papers } else { :ordinary }
}

pub fn TrackDays.awaits_papers(self) -> Bool { @asked is not none and @sent is none }

// What an applicant can record from their card as it happens.
pub type News = fast_tracked | asked | sent

pub fn TrackDays.with_news(self, news: News, day: Date) -> TrackDays {
  claim result.fast_tracked == if news is :fast_tracked { some(day) } else { @fast_tracked }
  claim result.asked == if news is :asked { some(day) } else { @asked }

  // Papers that were sent for an earlier request don't answer a new one.
  claim result.sent == match news {
    :fast_tracked => @sent
    :asked => none
    :sent => some(day)
  }

  match news {
    :fast_tracked => TrackDays { ..self, fast_tracked: day }
    :asked => TrackDays { ..self, asked: day, sent: none }
    :sent => TrackDays { ..self, sent: day }
  }
}

pub fn TrackDays.are_in_order(self, filed: Date, decided: Date?) -> Bool {
  is_during(@fast_tracked, filed, decided)
    and is_during(@asked, filed, decided)
    and (@sent is none or (@asked is some(asked) and is_during(@sent, asked, decided)))
}

fn is_during(day: Date?, first: Date, last: Date?) -> Bool {
  given = day else return true
  first <= given <= (last else given)
}
