// Where a case stands, measured from the front.
import ./piles { Pile }
import ./timeline { Timeline }
import ./weeks { Week }

// As in a line at a counter, those who came later are behind. The numbers are weeks.
pub type Standing = no_front | ahead(Int) | at_front | behind(Int)

pub fn standing_of(week: Week, front: Week?) -> Standing {
  claim match result {
    :no_front => front is none
    :ahead(weeks) => weeks > 0 and front is some(at) and week + weeks == at
    :at_front => front == week
    :behind(weeks) => weeks > 0 and front is some(at) and at + weeks == week
  }

  reached = front else return :no_front
  if week < reached { return :ahead(reached - week) }
  if week > reached { :behind(week - reached) } else { :at_front }
}

pub fn seems_skipped(case: Timeline, front: Week?, now: Moment) -> Bool {
  claim result
    == (case.track() is :ordinary
      and case.status(now) is :waiting
      and front is some(at)
      and case.week() < at)

  // Nobody is sent to chase a decision that they have, or one that they may have had for a month.
  claim if result { case.decided is none and now - case.confirmed_at < 720h }

  // Nor is anyone whose file the office has plainly opened.
  claim if result {
    case.track_days.fast_tracked is none and case.track_days.asked is none
  }

  case.track() is :ordinary
    and case.status(now) is :waiting
    and standing_of(case.week(), front) is :ahead(_)
}

// How many of a pile's waiting cases seem skipped.
pub fn skipped_in(pile: Pile, front: Week?) -> Int {
  claim every cases: [Timeline] {
    every now: Moment {
      if pile.is_count_of(cases, now) {
        result == cases.count(it => it.week() == pile.week and seems_skipped(it, front, now))
      }
    }
  }

  if standing_of(pile.week, front) is :ahead(_) { Int(pile.waiting) - pile.held } else { 0 }
}
