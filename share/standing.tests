expect standing_of(10, none) == :no_front
expect standing_of(10, 13) == :ahead(3)
expect standing_of(10, 10) == :at_front
expect standing_of(10, 9) == :behind(1)

expect skipped_in(Pile { week: 10, waiting: 5, held: 2, fast_tracked: 1 }, 11) == 3
expect skipped_in(Pile { week: 10, waiting: 5, held: 2 }, 10) == 0
