// Lemmas about the median.
part of typical_wait

proof fn counts_around(waits: [Int], at: Int) {
  require 0 <= at < waits.size, every i in 1..waits.size { waits[i - 1] <= waits[i] }

  claim waits.count(it => it < waits[at]) <= at < waits.count(it => it <= waits[at])
}

// The order of the cases makes no difference, which privacy.stet relies on.
pub proof fn only_one_wait(
  a: TypicalWait?,
  b: TypicalWait?,
  cases: [Timeline],
  reordered: [Timeline],
  track: Track,
  disputed: [Week],
  today: Date,
) {
  require is_permutation(cases, reordered),
    is_typical_wait(a, cases, track, disputed, today),
    is_typical_wait(b, reordered, track, disputed, today)

  claim a == b

  prove is_permutation(
    recent_waits(cases, track, disputed, today),
    recent_waits(reordered, track, disputed, today),
  )

  if a is some(x) and b is some(y) {
    counts_rise(recent_waits(cases, track, disputed, today), x.days, y.days)
    counts_rise(recent_waits(cases, track, disputed, today), y.days, x.days)
  }
}

proof fn counts_rise(waits: [Int], short: Int, long: Int) {
  claim if short < long {
    waits.count(it => it <= short) <= waits.count(it => it < long)
  }
}

pub proof fn fast_tracked_cases_move_no_wait(
  typical: TypicalWait?,
  cases: [Timeline],
  disputed: [Week],
  today: Date,
) {
  spec others = cases.filter(it => it.track_days.fast_tracked is none)

  require is_typical_wait(typical, cases, :ordinary, disputed, today)

  claim is_typical_wait(typical, others, :ordinary, disputed, today)

  same_ordinary_waits(cases, disputed, today)
}

proof fn same_ordinary_waits(cases: [Timeline], disputed: [Week], today: Date) {
  spec others = cases.filter(it => it.track_days.fast_tracked is none)
  claim identical(
    recent_waits(cases, :ordinary, disputed, today),
    recent_waits(others, :ordinary, disputed, today),
  )

  if cases.size > 0 {
    same_ordinary_waits(cases[..cases.size - 1], disputed, today)
  }
}
