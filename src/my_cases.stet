// Where each of the caller's own cases stands.
part proofs/my_cases

import time { Date }
import server/backend { Now, User }
import ../share/piles { latest_reached }
import ../share/standing { Standing, seems_skipped, standing_of }
import ../share/timeline { Status, Timeline, remind_after }
import ../share/weeks { Week, week_of }
import ./cases { OwnCase }
import ./permits { ListedPermit }
import ./privacy { look_alike_to }
import ./queues { Queue, queue_for }
import ./state { Case, State }
import ./typical_wait { TypicalWait, is_typical_wait }

pub data MyCase {
  case: OwnCase,
  permit: ListedPermit,
  confirmed_at: Moment,
  status: Status,
  standing: Standing,
  seems_skipped: Bool,
  likely_day: Date?,  // When its track's typical wait would end.
  is_overdue: Bool,
}

// `queue` is every case that has the same permit.
spec fn MyCase.tells_of(
  self,
  case: Case,
  queue: [Timeline],
  disputed: [Week],
  now: Moment,
) -> Bool {
  (dates, front) = (case.timeline(), latest_reached(queue, disputed, now))
  @case.details.are_those_of(case)
    and @case.permit_id == case.permit_id
    and @permit.id == case.permit_id
    and @confirmed_at == case.confirmed_at
    and @status == dates.status(now)
    and @standing == standing_of(week_of(case.filed), front)
    and @seems_skipped == seems_skipped(dates, front, now)
    and any typical: TypicalWait? {
      is_typical_wait(typical, queue, dates.track(), disputed, time.date(now))
        and @likely_day
          == if typical is some(wait) and dates.clock_start() is some(start) {
            start.plus_days(wait.days)
          } else {
            none
          }
        and @is_overdue
          == (dates.status(now) is :waiting
            and dates.track() is not :ordinary
            and typical is some(wait)
            and dates.clock_start() is some(start)
            and time.date(now).day_number() > start.day_number() + 2 * wait.days)
    }
}

spec fn MyCase.is_right_for(self, case: Case, db: State, now: Moment) -> Bool {
  @permit.is_as_saved(db)
    and @tells_of(case, db.saved_timelines(case.permit_id), db.saved_disputes(case.permit_id), now)
}

// Undecided cases come first, then the earliest filed, and then the first that was added.
spec fn MyCase.rank(self) -> (Bool, Date, Text) {
  (@case.details.decided is not none, @case.details.filed, @case.id)
}

spec fn is_in_order(shown: [MyCase]) -> Bool {
  every i in 1..shown.size { shown[i - 1].rank() < shown[i].rank() }
}

// These are all of the user's cases, or all for one permit, and nobody else's.
pub spec fn are_cases_of(
  shown: [MyCase],
  user_id: Str,
  permit_id: Text?,
  db: State,
  now: Moment,
) -> Bool {
  is_in_order(shown)
    and (every mine in shown {
      wanted_case(db, user_id, permit_id, mine.case.id) is some(case)
        and mine.is_right_for(case, db, now)
    })
    and every id: Text {
      if wanted_case(db, user_id, permit_id, id) is not none { shown.any(it => it.case.id == id) }
    }
}

spec fn wanted_case(db: State, user_id: Str, permit_id: Text?, id: Str) -> Case? {
  case = try db.saved_case_of(user_id, id)
  if permit_id is none or permit_id == case.permit_id { case } else { none }
}

// `State.invariants` keeps this true.
pub spec fn has_permits_of(db: State, user_id: Str) -> Bool {
  every id: Text {
    if db.saved_case_of(user_id, id) is some(case) { db.permits.has(case.permit_id) }
  }
}

export query list(user: User, db: State, now: Now) -> List<MyCase> {
  claim succeeds == has_permits_of(db, user.id)
  claim if succeeds { are_cases_of(result, user.id, none, db, now) }

  place_all(db, db.own_cases(user), now)
}

// A visitor has none.
export query in_queue(user: User?, db: State, now: Now, permit_id: Text) -> List<MyCase> by anyone {
  claim if user is none { succeeds and result.is_empty() }
  claim if user is some(me) and has_permits_of(db, me.id) {
    succeeds and are_cases_of(result, me.id, permit_id, db, now)
  }

  var own = db.own_cases(user else return [])
  own.retain((_, case) => case.permit_id == permit_id)
  place_all(db, own, now)
}

// Counts the caller's cases that are silent, or will be within a week.
export query stale_count(user: User?, db: State, now: Now) -> Int by anyone {
  own = db.own_cases(user else return 0)
  own.count((_, case) => case.decided is none and now - case.confirmed_at >= remind_after)
}

fn place_all(db: State, own: Map<Text, Case>, now: Moment) -> List<MyCase> {
  claim succeeds == every _, case in own { db.permits.has(case.permit_id) }
  claim if succeeds {
    is_in_order(result)
      and (every mine in result {
        own.get(mine.case.id) is some(case) and mine.is_right_for(case, db, now)
      })
      and every id, _ in own { result.any(it => it.case.id == id) }
  }

  var placed = List<MyCase>()
  for id, case in own {
    invariant placed.all_distinct(mine => mine.case.id)
    invariant every mine in placed {
      not _rest.has(mine.case.id)
        and own.get(mine.case.id) is some(it)
        and mine.is_right_for(it, db, now)
    }

    invariant every done, it in own {
      _rest.has(done) or (db.permits.has(it.permit_id) and placed.any(mine => mine.case.id == done))
    }

    placed.push(place(id, case, queue_for(db, permits.find(db, case.permit_id), now), now))
  }

  placed.sorted_by(it => (it.status is :decided, it.case.details.filed, it.case.id[..]))
}

fn place(id: Str, case: Case, queue: Queue, now: Moment) -> MyCase {
  claim result.case.id == id and result.permit == queue.permit
  claim every cases: [Timeline] {
    if queue.permit.id == case.permit_id and queue.sums_up(cases, queue.disputed, now) {
      result.tells_of(case, cases, queue.disputed, now)
    }
  }

  dates = case.timeline()
  typical = queue.wait_on(dates.track())
  MyCase {
    case: OwnCase(id, case),
    permit: queue.permit,
    confirmed_at: case.confirmed_at,
    status: dates.status(now),
    standing: standing_of(dates.week(), queue.front),
    seems_skipped: seems_skipped(dates, queue.front, now),
    likely_day: likely_day(dates, typical),
    is_overdue: is_overdue(dates, typical, now),
  }
}

fn likely_day(case: Timeline, typical: TypicalWait?) -> Date? {
  (try case.clock_start()).plus_days((try typical).days)
}

fn is_overdue(case: Timeline, typical: TypicalWait?, now: Moment) -> Bool {
  // Nobody is sent to chase an office that has answered them, or that's waiting for their papers.
  claim if result {
    case.decided is none and (case.track_days.asked is none or case.track_days.sent is not none)
  }

  if case.track() is :ordinary or case.status(now) is not :waiting { return false }
  (some(start), some(wait)) = (case.clock_start(), typical) else return false
  time.days_between(start, time.date(now)) > 2 * wait.days
}
