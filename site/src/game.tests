import ./ice_helpers { first_slabs, ice_of, played }

test "a slab melts when it's left, and not when it's entered" {
  ice = ice_of([9, 9], [[0, 2, 3, 1]])
  entered = played(ice, [(:west_hauler, 2), (:east_porter, 3)])
  expect first_slabs(entered.ice, 2) == [9, 9]
  left = played(ice, [(:west_hauler, 2), (:east_porter, 3), (:west_hauler, 3), (:east_porter, 2)])
  expect first_slabs(left.ice, 2) == [6, 7]
}

test "a step is refused out of turn, off the links or onto thin ice" {
  var game = Game(ice_of([2, 9, 9], [[0, 2, 3, 1], [0, 4, 3]]), opener: :west)
  expect not game.play(Step { walker: :east_scout, to: 3 })
  expect not game.play(Step { walker: :west_scout, to: 3 })
  expect not game.play(Step { walker: :west_hauler, to: 2 })
  expect game.play(Step { walker: :west_porter, to: 2 })
}

test "walkers share a slab only if it bears them all" {
  game = played(ice_of([4], [[0, 2, 1]]), [(:west_hauler, 2)])
  expect game.allows(Step { walker: :east_scout, to: 2 })
  expect not game.allows(Step { walker: :east_porter, to: 2 })
  expect Side.east.party().map(walker => game.status(walker)) == [:walking, :stranded, :stranded]
}

test "a walker whose only route is back over its own bank isn't stranded" {
  game = played(ice_of([3, 1, 9], [[0, 2, 3, 1], [0, 4, 1]]), [(:west_hauler, 2)])
  expect game.status(:west_hauler) == :walking
}

test "a rider who's cut off goes home by boat, and may set out again" {
  ice = ice_of([2, 5, 9], [[0, 2, 3], [0, 4, 1]])
  game = played(ice, [(:west_porter, 2), (:east_scout, 4), (:west_porter, 3)])
  expect first_slabs(game.ice, 3) == [0, 0, 9]
  expect game.place(:west_porter) == west_bank and game.status(:west_porter) == :walking
}

test "a side that can't move is passed over, and the most weight wins" {
  var game = played(ice_of([3], [[0, 2, 1]]), [(:west_hauler, 2)])
  expect game.turn() == Side.west
  expect game.play(Step { walker: :west_hauler, to: east_bank })
  expect game.turn() is none and game.leader() == Side.west
  expect (game.score(:west), game.score(:east)) == (3, 0)
}

test "one heavy walker ties with two light ones" {
  game = played(ice_of([6], [[0, 2, 1]]), [
    (:west_hauler, 2), (:east_porter, 2), (:west_hauler, 1), (:east_scout, 2), (:east_scout, 0),
    (:east_porter, 0),
  ])
  expect game.turn() is none and game.leader() is none
}

test "with no ice, the game is over at once" {
  game = Game(ice_of([], []), opener: :west)
  expect game.turn() is none and game.leader() is none
}
