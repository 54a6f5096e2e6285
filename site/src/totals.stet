// How many cases of each kind a queue's bars have in all.
import ../../share/piles { Pile }

pub data Totals { decided: Int = 0, waiting: Int = 0, silent: Int = 0, fast_tracked: Int = 0 }

pub fn totals_of(piles: [Pile]) -> Totals {
  var totals = Totals {}
  for pile in piles {
    totals.decided += pile.decided
    totals.waiting += pile.waiting
    totals.silent += pile.silent
    totals.fast_tracked += pile.fast_tracked
  }

  totals
}

test "each kind is added up by itself, and a case on the papers track is waiting only once" {
  piles = [
    Pile { week: 0, decided: 1, waiting: 2, silent: 3, fast_tracked: 4, held: 1 },
    Pile { week: 5, decided: 10, waiting: 20, silent: 30, fast_tracked: 40 },
  ]
  expect totals_of(piles) == Totals { decided: 11, waiting: 22, silent: 33, fast_tracked: 44 }
}
