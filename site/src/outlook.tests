import ./sketch { ice_of }

test "the safest route takes the thicker ice, and none that's too thin" {
  game = Game(ice_of([2, 7, 2], [[0, 2, 4, 1], [0, 3, 4]]))
  expect safest_route(game, :west_porter)?.places == [3, 4, 1]
  expect safest_route(game, :west_hauler) is none
}

test "two walkers don't count on the same ice" {
  // There's ice for just the Hauler, at a risk of 60 for the slab and 34 for the bank.
  expect prospects(Game(ice_of([3], [[0, 2, 1]])), :west) == 3 * (990 - 94)
}
