expect standing_of(10, none) == :no_front
expect standing_of(10, 13) == :ahead(3)
expect standing_of(10, 10) == :at_front
expect standing_of(10, 9) == :behind(1)
