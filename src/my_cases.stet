// Where each of the caller's own cases stands.
import time { Date }
import server/backend { Now, User }
import ../share/standing { Standing, seems_skipped, standing_of }
import ../share/timeline { Status, remind_after }
import ./cases { OwnCase }
import ./permits { ListedPermit }
import ./queues { Queue, queue_for }
import ./state { Case, State }

pub data MyCase {
  case: OwnCase,
  permit: ListedPermit,
  confirmed_at: Moment,
  status: Status,
  standing: Standing,
  seems_skipped: Bool,
  likely_day: Date?,  // When the typical wait would end.
}

// Undecided cases come first, and then the earliest filed.
export query list(user: User, db: State, now: Now) -> List<MyCase> {
  place_all(db, db.own_cases(user), now)
}

// A visitor has none.
export query in_queue(user: User?, db: State, now: Now, permit_id: Text) -> List<MyCase> by anyone {
  var own = db.own_cases(user else return [])
  own.retain((_, case) => case.permit_id == permit_id)
  place_all(db, own, now)
}

// Counts the caller's cases that are silent, or will be within a week.
export query stale_count(user: User?, db: State, now: Now) -> Int by anyone {
  own = db.own_cases(user else return 0)
  own.count((_, case) => case.decided is none and now - case.confirmed_at >= remind_after)
}

fn place_all(db: State, own: Map<Text, Case>, now: Moment) -> List<MyCase> {
  placed = own.map(
    (id, case) => place(id, case, queue_for(db, permits.find(db, case.permit_id), now), now)
  )
  placed.sorted_by(it => (it.status is :decided, it.case.details.filed))
}

fn place(id: Str, case: Case, queue: Queue, now: Moment) -> MyCase {
  dates = case.timeline()
  MyCase {
    case: OwnCase(id, case),
    permit: queue.permit,
    confirmed_at: case.confirmed_at,
    status: dates.status(now),
    standing: standing_of(dates.week(), queue.front),
    seems_skipped: seems_skipped(dates, queue.front, now),
    likely_day: if queue.typical_wait is some(wait) {
      case.filed.plus_days(wait.days)
    } else {
      none
    },
  }
}
