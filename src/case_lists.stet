// Other people's cases, as anyone who has signed in sees them.
part proofs/case_lists

import fields
import time { Date }
import server/backend { Now, User }
import ../share/piles { latest_reached }
import ../share/standing { seems_skipped }
import ../share/timeline { Status, Timeline }
import ../share/tracks { TrackDays }
import ../share/weeks { Week, week_of }
import ./permits
import ./privacy { look_alike_to }
import ./queues { queue_for }
import ./state { State }

// It has no id or time of day, either of which could be matched with when someone joined.
pub data NamelessCase {
  filed: Date,
  last_news: Date,  // The day it was decided, or else the day in UTC that it was last confirmed.
  status: Status,
  seems_skipped: Bool,
  is_mine: Bool,
  track_days: TrackDays,
}

pub NamelessCase is fields.Fields

pub type CaseList = next_in_line | skipped | latest_decisions | filed_in(Week)

const short_list_size = 10

spec fn without_name(seen: (Timeline, Bool), front: Week?, now: Moment) -> NamelessCase {
  (dates, is_mine) = seen
  NamelessCase {
    filed: dates.filed,
    last_news: if dates.decided is some(day) { day } else { time.date(dates.confirmed_at) },
    status: dates.status(now),
    seems_skipped: seems_skipped(dates, front, now),
    is_mine,
    track_days: dates.track_days,
  }
}

pub spec fn nameless_cases(db: State, user_id: Str, permit_id: Str, now: Moment) -> [NamelessCase] {
  front = latest_reached(db.saved_timelines(permit_id), db.saved_disputes(permit_id), now)
  db.saved_timelines_seen_by(user_id, permit_id).map(seen => without_name(seen, front, now))
}

spec fn CaseList.is_for(self, case: NamelessCase) -> Bool {
  match self {
    :next_in_line =>
      case.track_days.track() is :ordinary and case.status is :waiting and not case.seems_skipped
    :skipped => case.seems_skipped
    :latest_decisions => case.status is :decided
    :filed_in(week) => week_of(case.filed) == week
  }
}

// Two cases tie only if they look just alike.
spec fn NamelessCase.rank(self) -> (Date, Date, Int, Bool, Bool, (Int, Int, Int)) {
  (@filed, @last_news, Int(@status), @is_mine, @seems_skipped, day_numbers(@track_days))
}

spec fn CaseList.may_put_first(self, upper: NamelessCase, lower: NamelessCase) -> Bool {
  match self {
    :latest_decisions => (upper.last_news, upper.rank()) >= (lower.last_news, lower.rank())
    else => upper.rank() <= lower.rank()
  }
}

spec fn CaseList.is_in_order(self, cases: [NamelessCase]) -> Bool {
  every i in 1..cases.size { @may_put_first(cases[i - 1], cases[i]) }
}

// A list has each of the cases that it's for, once and in order. A short one has just the first
// ten.
pub spec fn is_list_of(shown: [NamelessCase], which: CaseList, cases: [NamelessCase]) -> Bool {
  any whole: [NamelessCase] {
    is_permutation(whole, cases.filter(it => which.is_for(it)))
      and which.is_in_order(whole)
      and shown
        == if which is :next_in_line | :latest_decisions {
          whole[..min(whole.size, 10)]
        } else {
          whole
        }
  }
}

export query list(
  user: User,
  db: State,
  now: Now,
  permit_id: Text,
  which: CaseList,
) -> List<NamelessCase> {
  spec saved = nameless_cases(db, user.id, permit_id, now)
  claim succeeds == db.permits.has(permit_id)
  claim if succeeds { is_list_of(result, which, saved) }

  front = queue_for(db, permits.find(db, permit_id), now).front
  cases = db.timelines_seen_by(user, permit_id)
    .map(((dates, is_mine)) => NamelessCase(dates, is_mine, front, now))
  prove identical(cases, saved)

  pick(which, cases.sorted_by(it => it.sort_key()))
}

fn NamelessCase.new(dates: Timeline, is_mine: Bool, front: Week?, now: Moment) -> NamelessCase {
  NamelessCase {
    filed: dates.filed,
    last_news: dates.decided else time.date(dates.confirmed_at),
    status: dates.status(now),
    seems_skipped: seems_skipped(dates, front, now),
    is_mine,
    track_days: dates.track_days,
  }
}

// Ties are broken by what's shown, so the order says nothing of who added their case first.
fn NamelessCase.sort_key(self) -> (Date, Date, Int, Bool, Bool, (Int, Int, Int)) {
  (@filed, @last_news, Int(@status), @is_mine, @seems_skipped, day_numbers(@track_days))
}

// A day that's missing comes first.
fn day_numbers(days: TrackDays) -> (Int, Int, Int) {
  missing = Int.min_value()
  (
    days.fast_tracked?.day_number() else missing,
    days.asked?.day_number() else missing,
    days.sent?.day_number() else missing,
  )
}

fn pick(which: CaseList, cases: [NamelessCase]) -> List<NamelessCase> {
  proved require every i in 1..cases.size { cases[i - 1].rank() <= cases[i].rank() }
  claim is_list_of(result, which, cases)

  match which {
    :next_in_line => first_few(
      cases.filter(
        it => it.track_days.track() is :ordinary and it.status is :waiting and not it.seems_skipped
      )
    )
    :skipped => cases.filter(it => it.seems_skipped)
    :latest_decisions => {
      decided = cases.filter(it => it.status is :decided)
      first_few(decided.sorted_by(it => (it.last_news, it.sort_key())).reversed())
    }
    :filed_in(week) => cases.filter(it => week_of(it.filed) == week)
  }
}

fn first_few(cases: [NamelessCase]) -> List<NamelessCase> {
  cases[..min(cases.size, short_list_size)]
}
