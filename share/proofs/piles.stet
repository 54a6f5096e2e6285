// Lemmas for src/privacy.stet: the order of the cases makes no difference to the piles or the
// front.
part of piles

pub proof fn only_one_front(
  cases: [Timeline],
  reordered: [Timeline],
  disputed: [Week],
  now: Moment,
) {
  require is_permutation(cases, reordered)

  claim latest_reached(cases, disputed, now) == latest_reached(reordered, disputed, now)
}

pub proof fn only_one_chart(
  a: [Pile],
  b: [Pile],
  cases: [Timeline],
  reordered: [Timeline],
  now: Moment,
) {
  require is_permutation(cases, reordered),
    are_piles_of(a, cases, now),
    are_piles_of(b, reordered, now)

  claim identical(a, b)

  has_each_pile(a, b, cases, reordered, now)
  has_each_pile(b, a, reordered, cases, now)
  same_members_sorted(a, b, (x, y) => x.week < y.week)
}

proof fn has_each_pile(
  a: [Pile],
  b: [Pile],
  cases: [Timeline],
  reordered: [Timeline],
  now: Moment,
) {
  require is_permutation(cases, reordered),
    are_piles_of(a, cases, now),
    are_piles_of(b, reordered, now)

  claim every pile in a {
    any twin in b { identical(twin, pile) }
  }

  prove every pile in a { pile.is_count_of(reordered, now) }
  prove every pile in a {
    any case in reordered { case.week() == pile.week }
  }
}
