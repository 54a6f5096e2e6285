// Lemmas for privacy.stet: only the dates of other people's cases matter to one's own.
part of my_cases

pub proof fn only_one_list(
  a: [MyCase],
  b: [MyCase],
  user_id: Str,
  permit_id: Text?,
  one: State,
  other: State,
  now: Moment,
) {
  require look_alike_to(user_id, one, other)
  require are_cases_of(a, user_id, permit_id, one, now),
    are_cases_of(b, user_id, permit_id, other, now)

  claim identical(a, b)

  prove every mine in a {
    any twin in b { identical(twin, mine) }
  } by {
    is_among(mine, b, user_id, permit_id, one, other, now)
  }

  prove every mine in b {
    any twin in a { identical(twin, mine) }
  } by {
    is_among(mine, a, user_id, permit_id, other, one, now)
  }

  same_members_sorted(a, b, (x, y) => x.rank() < y.rank())
}

proof fn is_among(
  mine: MyCase,
  shown: [MyCase],
  user_id: Str,
  permit_id: Text?,
  one: State,
  other: State,
  now: Moment,
) {
  require look_alike_to(user_id, one, other), are_cases_of(shown, user_id, permit_id, other, now)
  require wanted_case(one, user_id, permit_id, mine.case.id) is some(case)
    and mine.is_right_for(case, one, now)

  claim any twin in shown { identical(twin, mine) }

  (cases, reordered) = (one.saved_timelines(mine.permit.id), other.saved_timelines(mine.permit.id))
  disputed = one.saved_disputes(mine.permit.id)
  (track, today) = (mine.case.details.track_days.track(), time.date(now))
  piles.only_one_front(cases, reordered, disputed, now)
  prove every x: TypicalWait? {
    every y: TypicalWait? {
      if is_typical_wait(x, cases, track, disputed, today)
          and is_typical_wait(y, reordered, track, disputed, today) {
        x == y
      }
    }
  } by {
    typical_wait.only_one_wait(x, y, cases, reordered, track, disputed, today)
  }

  prove every twin in shown {
    if twin.case.id == mine.case.id { identical(twin, mine) }
  }
}
