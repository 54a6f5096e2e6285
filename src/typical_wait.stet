// How long a track's decisions have been taking lately. An office's pace changes, so older ones are
// ignored.
part proofs/typical_wait

import time { Date }
import ../share/timeline { Timeline }
import ../share/tracks { Track }
import ../share/weeks { Week }

const recent_days = 60
const fewest_decisions = 3

// `days` is the median, which one very late decision doesn't move.
pub data TypicalWait { days: Int, decision_count: Int }

// How many days each of the last sixty days' decisions took, if its filing week isn't disputed.
spec fn recent_waits(cases: [Timeline], track: Track, disputed: [Week], today: Date) -> [Int] {
  cases
    .filter(
      it => it.decided is some(day)
        and day.day_number() >= today.day_number() - 60
        and not disputed.has(it.week())
        and it.track() == track
        and it.clock_start() is not none
    )
    .map(it => time.days_between(it.clock_start() else it.filed, it.decided else it.filed))
}

// Of an even number of waits, this is only true of the shorter of the middle two.
spec fn is_median(days: Int, waits: [Int]) -> Bool {
  2 * waits.count(it => it < days) < waits.size <= 2 * waits.count(it => it <= days)
}

pub spec fn is_typical_wait(
  typical: TypicalWait?,
  cases: [Timeline],
  track: Track,
  disputed: [Week],
  today: Date,
) -> Bool {
  waits = recent_waits(cases, track, disputed, today)
  wait = typical else return waits.size < 3
  wait.decision_count == waits.size and waits.size >= 3 and is_median(wait.days, waits)
}

pub fn typical_wait_of(
  cases: [Timeline],
  track: Track,
  disputed: [Week],
  today: Date,
) -> TypicalWait? {
  claim is_typical_wait(result, cases, track, disputed, today)

  // One mistyped date can't make the wait seem longer than every other case's, or shorter.
  claim if result is some(wait) {
    recent_waits(cases, track, disputed, today).count(it => it >= wait.days) >= 2
      and recent_waits(cases, track, disputed, today).count(it => it <= wait.days) >= 2
  }

  waits = cases.filter_map(case => recent_wait(case, track, disputed, today)).sorted()
  if waits.size < fewest_decisions { return none }
  middle = (waits.size - 1) / 2
  proof counts_around(waits, middle)
  prove cases.filter_map(case => recent_wait(case, track, disputed, today))
    == recent_waits(cases, track, disputed, today)
  prove is_median(waits[middle], waits)
  prove is_median(
    waits[middle],
    cases.filter_map(case => recent_wait(case, track, disputed, today)),
  )
  TypicalWait { days: waits[middle], decision_count: waits.size }
}

// Whatever is reported for a disputed week, the wait is what it would be without those cases.
pub proof fn disputed_cases_move_no_wait(
  typical: TypicalWait?,
  honest: [Timeline],
  lies: [Timeline],
  track: Track,
  disputed: [Week],
  today: Date,
) {
  require every lie in lies { disputed.has(lie.week()) }

  claim is_typical_wait(typical, honest + lies, track, disputed, today)
    == is_typical_wait(typical, honest, track, disputed, today)
}

fn recent_wait(case: Timeline, track: Track, disputed: [Week], today: Date) -> Int? {
  if case.track() != track { return none }
  decided = try case.decided
  if time.days_between(decided, today) > recent_days or disputed.has(case.week()) { return none }
  time.days_between(try case.clock_start(), decided)
}
