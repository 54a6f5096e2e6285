// What everyone's cases add up to, for each permit.
import time
import unicode
import server/backend { Now }
import ../share/piles { Pile, are_piles_of, front_of, latest_reached, sort_into_piles }
import ../share/standing { seems_skipped }
import ../share/timeline { Timeline }
import ../share/weeks { Week }
import ./permits { ListedPermit }
import ./state { State }
import ./typical_wait { TypicalWait, is_typical_wait, typical_wait_of }

pub data Queue {
  permit: ListedPermit,
  piles: List<Pile>,
  front: Week?,
  skipped_count: Int,
  typical_wait: TypicalWait?,
}

pub data Office { name: Text, queues: List<Queue> = [] }

pub spec fn Queue.sums_up(self, cases: [Timeline], now: Moment) -> Bool {
  are_piles_of(@piles, cases, now)
    and @front == latest_reached(cases, now)
    and @skipped_count == cases.count(case => seems_skipped(case, @front, now))
    and is_typical_wait(@typical_wait, cases, time.date(now))
}

pub fn queue_for(db: State, permit: ListedPermit, now: Moment) -> Queue {
  claim result.permit == permit and result.sums_up(db.saved_timelines(permit.id), now)

  cases = db.timelines(permit.id)
  by_week = sort_into_piles(cases, now)
  front = front_of(by_week)
  proof piles.front_is_latest_reached(by_week, cases, now)
  Queue {
    permit,
    piles: by_week,
    front,
    skipped_count: cases.count(case => seems_skipped(case, front, now)),
    typical_wait: typical_wait_of(cases, time.date(now)),
  }
}

export query overview(db: State, now: Now) -> List<Office> by anyone {
  claim succeeds and every office in result {
    every queue in office.queues { queue.sums_up(db.saved_timelines(queue.permit.id), now) }
  }

  var offices = Map<Text, Office>()
  for permit in permits.all(db) {
    invariant every _, listed in offices {
      every queue in listed.queues { queue.sums_up(db.saved_timelines(queue.permit.id), now) }
    }

    name = permit.details.office
    edit office = offices.get_or_insert(unicode.name_key(name), Office { name })
    office.queues.push(queue_for(db, permit, now))
  }

  offices.values()
}

export query one(db: State, now: Now, permit_id: Text) -> Queue by anyone {
  claim succeeds == db.permits.has(permit_id)
  claim if succeeds {
    result.permit.id == permit_id and result.sums_up(db.saved_timelines(permit_id), now)
  }

  queue_for(db, permits.find(db, permit_id), now)
}

// The order of the cases makes no difference, which privacy.stet relies on.
pub proof fn only_one_queue(
  a: Queue,
  b: Queue,
  cases: [Timeline],
  reordered: [Timeline],
  now: Moment,
) {
  require is_permutation(cases, reordered), a.sums_up(cases, now), b.sums_up(reordered, now)

  claim if a.permit == b.permit { identical(a, b) }

  piles.only_one_front(cases, reordered, now)
  piles.only_one_chart(a.piles, b.piles, cases, reordered, now)
  typical_wait.only_one_wait(a.typical_wait, b.typical_wait, cases, reordered, time.date(now))
}
