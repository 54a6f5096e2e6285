// Sorts cases into a pile for each filing week, and finds the one that the office has reached.
part proofs/piles

import ./timeline { Status, Timeline }
import ./weeks { Week }

pub const fewest_counted = 3

// A fast-tracked case is only in `fast_tracked`, whatever its status.
pub data Pile {
  key week: Week,
  decided: Size = 0,
  waiting: Size = 0,
  silent: Size = 0,
  fast_tracked: Size = 0,
  held: Size = 0,  // How many of the waiting are on the papers track.
}

pub fn Pile.counted(self) -> Int { Int(@decided) + @waiting }
pub fn Pile.total(self) -> Int { @counted() + @silent + @fast_tracked }

pub fn Pile.is_reached(self, disputed: [Week]) -> Bool {
  claim result
    == (not disputed.has(@week) and @decided + @waiting >= 3 and 2 * @decided > @decided + @waiting)

  // One early decision mustn't tell everyone before it that they've been skipped.
  claim if result { @decided >= 2 }

  @counted() >= fewest_counted and @decided > @waiting and not disputed.has(@week)
}

spec fn count_in(cases: [Timeline], week: Week, status: Status, now: Moment) -> Int {
  cases.count(it => it.week() == week and it.track() is not :fast and it.status(now) == status)
}

pub spec fn Pile.is_count_of(self, cases: [Timeline], now: Moment) -> Bool {
  @decided == count_in(cases, @week, :decided, now)
    and @waiting == count_in(cases, @week, :waiting, now)
    and @silent == count_in(cases, @week, :silent, now)
    and @fast_tracked == cases.count(it => it.week() == @week and it.track() is :fast)
    and @held == cases.count(
      it => it.week() == @week and it.track() is :papers and it.status(now) is :waiting
    )
}

// There's a pile for each week in which someone filed and for no other, oldest first.
pub spec fn are_piles_of(piles: [Pile], cases: [Timeline], now: Moment) -> Bool {
  (every pile in piles {
    pile.is_count_of(cases, now)
      and pile.decided + pile.waiting + pile.silent + pile.fast_tracked > 0
  })
    and (every case in cases { piles.any(pile => pile.week == case.week()) })
    and every i in 1..piles.size { piles[i - 1].week < piles[i].week }
}

pub fn sort_into_piles(cases: [Timeline], now: Moment) -> List<Pile> {
  claim are_piles_of(result, cases, now)

  count_by_week(cases, now).values().sorted_by(pile => pile.week)
}

fn count_by_week(cases: [Timeline], now: Moment) -> Map<Week, Pile> {
  claim every week, pile in result { pile.week == week and pile.is_count_of(cases, now) }
  claim every _, pile in result {
    pile.decided + pile.waiting + pile.silent + pile.fast_tracked > 0
  }

  claim every case in cases { result.has(case.week()) }

  var by_week = Map<Week, Pile>()
  for done, case in cases {
    invariant every at: Week {
      (by_week.get(at) else Pile { week: at }).is_count_of(cases[..done], now)
    }

    invariant every at, counted in by_week { counted.week == at }
    invariant every _, counted in by_week { counted.total() > 0 }
    invariant every earlier in cases[..done] { by_week.has(earlier.week()) }

    week = case.week()
    var pile = by_week.get(week) else Pile { week }
    match (case.track(), case.status(now)) {
      (:fast, _) => pile.fast_tracked += 1
      (_, :decided) => pile.decided += 1
      (_, :silent) => pile.silent += 1
      (:ordinary, :waiting) => pile.waiting += 1
      (:papers, :waiting) => {
        pile.waiting += 1
        pile.held += 1
      }
    }

    by_week[week] = pile
  }

  by_week
}

// The front is the latest week that's reached.
pub fn front_of(piles: [Pile], disputed: [Week]) -> Week? {
  claim if result is some(front) {
    any pile in piles { pile.week == front and pile.is_reached(disputed) }
  }

  claim every pile in piles {
    if pile.is_reached(disputed) { result is some(front) and pile.week <= front }
  }

  piles.filter(pile => pile.is_reached(disputed)).map(pile => pile.week).max()
}

// The same rule, stated of the cases themselves.
spec fn is_reached_by(cases: [Timeline], disputed: [Week], week: Week, now: Moment) -> Bool {
  decided = count_in(cases, week, :decided, now)
  counted = decided + count_in(cases, week, :waiting, now)
  not disputed.has(week) and counted >= 3 and 2 * decided > counted
}

pub spec fn latest_reached(cases: [Timeline], disputed: [Week], now: Moment) -> Week? {
  opaque

  claim if result is some(front) { is_reached_by(cases, disputed, front, now) }
  claim every week: Week {
    if is_reached_by(cases, disputed, week, now) { result is some(front) and week <= front }
  }

  latest_among(cases, cases, disputed, now)
}

// The latest reached week in which one of `candidates` was filed.
spec fn latest_among(
  candidates: [Timeline],
  cases: [Timeline],
  disputed: [Week],
  now: Moment,
) -> Week? {
  claim if result is some(front) { is_reached_by(cases, disputed, front, now) }
  claim every case in candidates {
    if is_reached_by(cases, disputed, case.week(), now) {
      result is some(front) and case.week() <= front
    }
  }

  week = (try candidates.first()).week()
  other = latest_among(candidates[1..], cases, disputed, now)
  if is_reached_by(cases, disputed, week, now) and (other else week) <= week { week } else { other }
}

pub proof fn front_is_latest_reached(
  piles: [Pile],
  cases: [Timeline],
  disputed: [Week],
  now: Moment,
) {
  require are_piles_of(piles, cases, now)

  claim front_of(piles, disputed) == latest_reached(cases, disputed, now)
}

// Whatever is reported for a disputed week, the front is where it would be without those cases.
pub proof fn disputed_cases_move_no_front(
  honest: [Timeline],
  lies: [Timeline],
  disputed: [Week],
  now: Moment,
) {
  require every lie in lies { disputed.has(lie.week()) }

  claim latest_reached(honest + lies, disputed, now) == latest_reached(honest, disputed, now)

  prove every week: Week {
    is_reached_by(honest + lies, disputed, week, now) == is_reached_by(honest, disputed, week, now)
  }
}

pub proof fn fast_tracked_cases_move_no_front(cases: [Timeline], disputed: [Week], now: Moment) {
  spec others = cases.filter(it => it.track_days.fast_tracked is none)
  claim latest_reached(cases, disputed, now) == latest_reached(others, disputed, now)

  prove every week: Week {
    is_reached_by(cases, disputed, week, now) == is_reached_by(others, disputed, week, now)
  }
}

// A dispute never moves the front forward, so a moderator can't make anyone seem skipped by one.
pub proof fn disputes_only_move_the_front_back(
  cases: [Timeline],
  fewer: [Week],
  more: [Week],
  now: Moment,
) {
  require every week in fewer { more.has(week) }

  claim if latest_reached(cases, more, now) is some(after) {
    latest_reached(cases, fewer, now) is some(before) and after <= before
  }
}
