// What everyone's cases add up to, for each permit.
part proofs/queues

import time
import server/backend { Now }
import ../share/piles { Pile, are_piles_of, front_of, latest_reached, sort_into_piles }
import ../share/standing { seems_skipped }
import ../share/timeline { Timeline }
import ../share/tracks { Track }
import ../share/weeks { Week }
import ./permits { ListedPermit }
import ./privacy { look_alike }
import ./state { State, reading_key }
import ./typical_wait { TypicalWait, is_typical_wait, typical_wait_of }

pub data Queue {
  permit: ListedPermit,
  piles: List<Pile>,
  disputed: List<Week>,
  front: Week?,
  skipped_count: Int,
  typical_wait: TypicalWait?,  // of the ordinary cases
  papers_wait: TypicalWait?,
  fast_wait: TypicalWait?,
}

pub fn Queue.wait_on(self, track: Track) -> TypicalWait? {
  match track {
    :ordinary => @typical_wait
    :papers => @papers_wait
    :fast => @fast_wait
  }
}

pub data Office { name: Text, queues: List<Queue> = [] }

pub spec fn Queue.sums_up(self, cases: [Timeline], disputed: [Week], now: Moment) -> Bool {
  are_piles_of(@piles, cases, now)
    and identical(@disputed, disputed)
    and @front == latest_reached(cases, disputed, now)
    and @skipped_count == cases.count(case => seems_skipped(case, @front, now))
    and is_typical_wait(@typical_wait, cases, :ordinary, disputed, time.date(now))
    and is_typical_wait(@papers_wait, cases, :papers, disputed, time.date(now))
    and is_typical_wait(@fast_wait, cases, :fast, disputed, time.date(now))
}

pub spec fn Queue.sums_up_saved(self, db: State, now: Moment) -> Bool {
  @sums_up(db.saved_timelines(@permit.id), db.saved_disputes(@permit.id), now)
}

// The ordinary line is what it would be if the fast-tracked cases didn't exist.
pub proof fn fast_tracked_cases_move_nothing(
  whole: Queue,
  rest: Queue,
  cases: [Timeline],
  disputed: [Week],
  now: Moment,
) {
  spec others = cases.filter(it => it.track_days.fast_tracked is none)

  require whole.sums_up(cases, disputed, now), rest.sums_up(others, disputed, now)

  claim whole.front == rest.front
  claim whole.typical_wait == rest.typical_wait
  claim whole.skipped_count == rest.skipped_count
    and cases.filter(it => seems_skipped(it, whole.front, now))
      == others.filter(it => seems_skipped(it, rest.front, now))

  today = time.date(now)
  piles.fast_tracked_cases_move_no_front(cases, disputed, now)
  typical_wait.fast_tracked_cases_move_no_wait(whole.typical_wait, cases, disputed, today)
  typical_wait.only_one_wait(
    whole.typical_wait, rest.typical_wait, others, others, :ordinary, disputed, today,
  )
  same_cases_seem_skipped(cases, whole.front, now)
}

pub fn queue_for(db: State, permit: ListedPermit, now: Moment) -> Queue {
  claim result.permit == permit and result.sums_up_saved(db, now)

  cases = db.timelines(permit.id)
  disputed = db.disputed_weeks(permit.id)
  by_week = sort_into_piles(cases, now)
  front = front_of(by_week, disputed)
  proof piles.front_is_latest_reached(by_week, cases, disputed, now)
  Queue {
    permit,
    piles: by_week,
    disputed,
    front,
    skipped_count: cases.count(case => seems_skipped(case, front, now)),
    typical_wait: typical_wait_of(cases, :ordinary, disputed, time.date(now)),
    papers_wait: typical_wait_of(cases, :papers, disputed, time.date(now)),
    fast_wait: typical_wait_of(cases, :fast, disputed, time.date(now)),
  }
}

export query overview(db: State, now: Now) -> List<Office> by anyone {
  claim succeeds and every office in result {
    every queue in office.queues {
      queue.permit.is_as_saved(db) and queue.sums_up_saved(db, now)
    }
  }

  claim succeeds and every id: Text {
    if db.permits.has(id) {
      result.any(office => office.queues.any(it => it.permit.id == id))
    }
  }

  by_office(queues_for(db, permits.all(db), now))
}

pub fn queues_for(db: State, listed: [ListedPermit], now: Moment) -> List<Queue> {
  claim are_queues_for(result, listed, db, now)

  var found = List<Queue>()
  for permit in listed { found.push(queue_for(db, permit, now)) }

  found
}

pub spec fn are_queues_for(found: [Queue], listed: [ListedPermit], db: State, now: Moment) -> Bool {
  found.size == listed.size
    and every i, queue in found { queue.permit == listed[i] and queue.sums_up_saved(db, now) }
}

fn by_office(take found: List<Queue>) -> List<Office> {
  spec given = old found
  claim every office in result {
    every queue in office.queues { given.has(queue) }
  }

  claim every queue in given { result.any(office => office.queues.has(queue)) }

  var offices = Map<Text, Office>()
  for done, queue in take found {
    invariant every earlier in given[..done] {
      offices.get(reading_key(earlier.permit.details.office)) is some(its)
        and its.queues.has(earlier)
    }

    invariant every _, listed in offices {
      every added in listed.queues { given.has(added) }
    }

    name = queue.permit.details.office
    edit office = offices.get_or_insert(reading_key(name), Office { name })
    office.queues.push(queue)
  }

  offices.values()
}

export query one(db: State, now: Now, permit_id: Text) -> Queue by anyone {
  claim succeeds == db.permits.has(permit_id)
  claim if succeeds {
    result.permit.id == permit_id
      and result.permit.is_as_saved(db)
      and result.sums_up_saved(db, now)
  }

  queue_for(db, permits.find(db, permit_id), now)
}
