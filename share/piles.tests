import ./weeks { day, week_of }

table is_reached_by_hand(decided: Int, waiting: Int) -> Bool {
  2 | 1     => true
  3 | 0..=2 => true
  _ | _     => false
}

test "a week needs three counted cases with over half decided, whatever is silent" {
  (decided, waiting, silent) = (each(0..4), each(0..4), each(0, 9))
  pile = Pile { week: 0, decided, waiting, silent }
  expect pile.is_reached([]) == is_reached_by_hand(decided, waiting)
  expect not pile.is_reached([0])
}

test "a waiting case is silent after exactly thirty days, and a decided one never is" {
  (filed, confirmed_at) = (day("2027-01-06"), day("2027-02-01").start_of_day())
  cases = [
    Timeline { filed, decided: none, confirmed_at },
    Timeline { filed, decided: filed, confirmed_at },
  ]
  (week, thirty_days_on) = (week_of(filed), day("2027-03-03").start_of_day())
  expect sort_into_piles(cases, thirty_days_on - 1ms) == [Pile { week, decided: 1, waiting: 1 }]
  expect sort_into_piles(cases, thirty_days_on) == [Pile { week, decided: 1, silent: 1 }]
}

test "the front is the latest week that's reached, in whatever order the piles come" {
  piles = [
    Pile { week: 9, decided: 2 },
    Pile { week: 7, decided: 2, waiting: 1 },
    Pile { week: 2, decided: 5 },
    Pile { week: 5, decided: 2, waiting: 2 },
  ]

  expect front_of(piles, []) == 7
  expect front_of(piles[..1], []) is none and front_of([], []) is none
  expect front_of(piles, [2, 9]) == 7 and front_of(piles, [7]) == 2
  expect front_of(piles, [7, 2]) is none
}
