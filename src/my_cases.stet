// Where each of the caller's own cases stands.
import time { Date }
import server/backend { Now, User }
import ../share/piles { latest_reached }
import ../share/standing { Standing, seems_skipped, standing_of }
import ../share/timeline { Status, Timeline, remind_after }
import ../share/weeks { week_of }
import ./cases { OwnCase }
import ./permits { ListedPermit }
import ./queues { Queue, queue_for }
import ./state { Case, State }
import ./typical_wait { TypicalWait, is_typical_wait }

pub data MyCase {
  case: OwnCase,
  permit: ListedPermit,
  confirmed_at: Moment,
  status: Status,
  standing: Standing,
  seems_skipped: Bool,
  likely_day: Date?,  // When the typical wait would end.
}

// `queue` is every case that has the same permit.
spec fn MyCase.tells_of(self, case: Case, queue: [Timeline], now: Moment) -> Bool {
  front = latest_reached(queue, now)
  @case.details.are_those_of(case)
    and @permit.id == case.permit_id
    and @confirmed_at == case.confirmed_at
    and @status == case.timeline().status(now)
    and @standing == standing_of(week_of(case.filed), front)
    and @seems_skipped == seems_skipped(case.timeline(), front, now)
    and any typical: TypicalWait? {
      is_typical_wait(typical, queue, time.date(now))
        and @likely_day
          == if typical is some(wait) { case.filed.plus_days(wait.days) } else { none }
    }
}

spec fn MyCase.is_right_for(self, user_id: Str, db: State, now: Moment) -> Bool {
  db.saved_case_of(user_id, @case.id) is some(case)
    and @tells_of(case, db.saved_timelines(case.permit_id), now)
}

export query list(user: User, db: State, now: Now) -> List<MyCase> {
  claim succeeds == every id: Text {
    if db.saved_case_of(user.id, id) is some(case) { db.permits.has(case.permit_id) }
  }

  claim if succeeds {
    every mine in result { mine.is_right_for(user.id, db, now) }
  }

  claim if succeeds {
    every id: Text {
      if db.saved_case_of(user.id, id) is not none { result.any(it => it.case.id == id) }
    }
  }

  place_all(db, db.own_cases(user), now)
}

// A visitor has none.
export query in_queue(user: User?, db: State, now: Now, permit_id: Text) -> List<MyCase> by anyone {
  claim if succeeds {
    every mine in result {
      user is some(me) and mine.is_right_for(me.id, db, now) and mine.permit.id == permit_id
    }
  }

  claim if succeeds and user is some(me) {
    every id: Text {
      if db.saved_case_of(me.id, id)?.permit_id == permit_id { result.any(it => it.case.id == id) }
    }
  }

  var own = db.own_cases(user else return [])
  own.retain((_, case) => case.permit_id == permit_id)
  place_all(db, own, now)
}

// Counts the caller's cases that are silent, or will be within a week.
export query stale_count(user: User?, db: State, now: Now) -> Int by anyone {
  own = db.own_cases(user else return 0)
  own.count((_, case) => case.decided is none and now - case.confirmed_at >= remind_after)
}

fn place_all(db: State, own: Map<Text, Case>, now: Moment) -> List<MyCase> {
  claim succeeds == every _, case in own { db.permits.has(case.permit_id) }
  claim if succeeds {
    every mine in result {
      own.get(mine.case.id) is some(case)
        and mine.tells_of(case, db.saved_timelines(case.permit_id), now)
    }
  }

  claim if succeeds {
    result.size == own.size and every id, _ in own { result.any(it => it.case.id == id) }
  }

  // Undecided cases come first, and then the earliest filed.
  claim if succeeds {
    every i in 1..result.size {
      (upper, lower) = (result[i - 1].case.details, result[i].case.details)
      (upper.decided is not none, upper.filed) <= (lower.decided is not none, lower.filed)
    }
  }

  var placed = List<MyCase>()
  for id, case in own {
    invariant every mine in placed {
      own.get(mine.case.id) is some(it) and mine.tells_of(it, db.saved_timelines(it.permit_id), now)
    }

    invariant every done, it in own {
      _rest.has(done) or (db.permits.has(it.permit_id) and placed.any(mine => mine.case.id == done))
    }

    placed.push(place(id, case, queue_for(db, permits.find(db, case.permit_id), now), now))
  }

  placed.sorted_by(it => (it.status is :decided, it.case.details.filed))
}

fn place(id: Str, case: Case, queue: Queue, now: Moment) -> MyCase {
  claim result.case.id == id
  claim every cases: [Timeline] {
    if queue.permit.id == case.permit_id and queue.sums_up(cases, now) {
      result.tells_of(case, cases, now)
    }
  }

  dates = case.timeline()
  MyCase {
    case: OwnCase(id, case),
    permit: queue.permit,
    confirmed_at: case.confirmed_at,
    status: dates.status(now),
    standing: standing_of(dates.week(), queue.front),
    seems_skipped: seems_skipped(dates, queue.front, now),
    likely_day: if queue.typical_wait is some(wait) {
      case.filed.plus_days(wait.days)
    } else {
      none
    },
  }
}
