// How long decisions have been taking lately. An office's pace changes, so older ones are ignored.
import time { Date }
import ../share/timeline { Timeline }

const recent_days = 60
const fewest_decisions = 3

// `days` is the median, which one very late decision doesn't move.
pub data TypicalWait { days: Int, decision_count: Int }

pub fn typical_wait_of(cases: [Timeline], today: Date) -> TypicalWait? {
  waits = cases.filter_map(case => recent_wait(case, today)).sorted()
  if waits.size < fewest_decisions { return none }
  TypicalWait { days: waits[(waits.size - 1) / 2], decision_count: waits.size }
}

fn recent_wait(case: Timeline, today: Date) -> Int? {
  decided = try case.decided
  if time.days_between(decided, today) > recent_days { return none }
  time.days_between(case.filed, decided)
}
