// What everyone's cases add up to, for each permit.
import time
import unicode
import server/backend { Now }
import ../share/piles { Pile, front_of, sort_into_piles }
import ../share/standing { seems_skipped }
import ../share/weeks { Week }
import ./permits { ListedPermit }
import ./state { State }
import ./typical_wait { TypicalWait, typical_wait_of }

pub data Queue {
  permit: ListedPermit,
  piles: List<Pile>,
  front: Week?,
  skipped_count: Int,
  typical_wait: TypicalWait?,
}

pub data Office { name: Text, queues: List<Queue> = [] }

pub fn queue_for(db: State, permit: ListedPermit, now: Moment) -> Queue {
  cases = db.timelines(permit.id)
  by_week = sort_into_piles(cases, now)
  front = front_of(by_week)
  Queue {
    permit,
    piles: by_week,
    front,
    skipped_count: cases.count(case => seems_skipped(case, front, now)),
    typical_wait: typical_wait_of(cases, time.date(now)),
  }
}

export query overview(db: State, now: Now) -> List<Office> by anyone {
  var offices = Map<Text, Office>()
  for permit in permits.all(db) {
    name = permit.details.office
    edit office = offices.get_or_insert(unicode.name_key(name), Office { name })
    office.queues.push(queue_for(db, permit, now))
  }

  offices.values()
}

export query one(db: State, now: Now, permit_id: Text) -> Queue by anyone {
  queue_for(db, permits.find(db, permit_id), now)
}
