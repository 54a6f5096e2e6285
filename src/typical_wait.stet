// How long decisions have been taking lately. An office's pace changes, so older ones are ignored.
part proofs/typical_wait

import time { Date }
import ../share/timeline { Timeline }

const recent_days = 60
const fewest_decisions = 3

// `days` is the median, which one very late decision doesn't move.
pub data TypicalWait { days: Int, decision_count: Int }

// How many days each of the last sixty days' decisions took.
spec fn recent_waits(cases: [Timeline], today: Date) -> [Int] {
  cases
    .filter(it => it.decided is some(day) and day.day_number() >= today.day_number() - 60)
    .map(it => time.days_between(it.filed, it.decided else it.filed))
}

// Of an even number of waits, this is only true of the shorter of the middle two.
spec fn is_median(days: Int, waits: [Int]) -> Bool {
  2 * waits.count(it => it < days) < waits.size <= 2 * waits.count(it => it <= days)
}

pub spec fn is_typical_wait(typical: TypicalWait?, cases: [Timeline], today: Date) -> Bool {
  waits = recent_waits(cases, today)
  wait = typical else return waits.size < 3
  wait.decision_count == waits.size and waits.size >= 3 and is_median(wait.days, waits)
}

pub fn typical_wait_of(cases: [Timeline], today: Date) -> TypicalWait? {
  claim is_typical_wait(result, cases, today)

  // One mistyped date can't make the wait seem longer than every other case's, or shorter.
  claim if result is some(wait) {
    recent_waits(cases, today).count(it => it >= wait.days) >= 2
      and recent_waits(cases, today).count(it => it <= wait.days) >= 2
  }

  waits = cases.filter_map(case => recent_wait(case, today)).sorted()
  if waits.size < fewest_decisions { return none }
  middle = (waits.size - 1) / 2
  proof counts_around(waits, middle)
  prove cases.filter_map(case => recent_wait(case, today)) == recent_waits(cases, today)
  prove is_median(waits[middle], waits)
  prove is_median(waits[middle], cases.filter_map(case => recent_wait(case, today)))
  TypicalWait { days: waits[middle], decision_count: waits.size }
}

fn recent_wait(case: Timeline, today: Date) -> Int? {
  decided = try case.decided
  if time.days_between(decided, today) > recent_days { return none }
  time.days_between(case.filed, decided)
}
