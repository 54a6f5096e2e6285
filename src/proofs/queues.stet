// Lemmas about what makes no difference to a queue.
part of queues

// Only the cases' dates matter, which privacy.stet relies on.
pub proof fn only_one_queue(a: Queue, b: Queue, one: State, other: State, now: Moment) {
  spec cases = one.saved_timelines(a.permit.id)
  spec reordered = other.saved_timelines(a.permit.id)
  spec disputed = one.saved_disputes(a.permit.id)

  require look_alike(one, other), a.permit == b.permit
  require a.sums_up_saved(one, now), b.sums_up_saved(other, now)

  claim identical(a, b)

  piles.only_one_front(cases, reordered, disputed, now)
  piles.only_one_chart(a.piles, b.piles, cases, reordered, now)
  prove every track: Track { a.wait_on(track) == b.wait_on(track) } by {
    typical_wait.only_one_wait(
      a.wait_on(track),
      b.wait_on(track),
      cases,
      reordered,
      track,
      disputed,
      time.date(now),
    )
  }
}

proof fn same_cases_seem_skipped(cases: [Timeline], front: Week?, now: Moment) {
  spec others = cases.filter(it => it.track_days.fast_tracked is none)
  claim identical(
    cases.filter(it => seems_skipped(it, front, now)),
    others.filter(it => seems_skipped(it, front, now)),
  )

  if cases.size > 0 { same_cases_seem_skipped(cases[..cases.size - 1], front, now) }
}
