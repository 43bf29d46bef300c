import ./ice_helpers { ice_of, played }
import ./outcome { outcome_of }

// In the Narrows, places 2 to 6 are called A1, A2, A3, B1 and B2.
fn told(game: Game, walker: Walker, to: Place) -> Text? {
  describe(:narrows, try outcome_of(game, Step { walker, to }))
}

test "a step tells of each slab that drifts and each rider who's rescued" {
  game =
    played(ice_of([2, 5, 9, 1], [[0, 2, 3, 5], [0, 4, 1]]), [(:west_porter, 2), (:east_scout, 4)])
  expect told(game, :west_porter, 3)
    == "Your Porter steps to A2. A1 melts away. A2 and B1 drift off. Your Porter goes home by boat."
  expect told(game, :west_porter, 4) is none
}

test "a walker's stranding is told once" {
  ice = ice_of([5], [[0, 2, 1]])
  expect told(Game(ice, opener: :west), :west_hauler, 2)
    == "Your Hauler steps to A1. The page's Hauler is stranded."
  game = played(ice_of([4], [[0, 2, 1]]), [(:west_hauler, 2), (:east_scout, 2)])
  expect told(game, :west_hauler, 1) == "Your Hauler gets across, and delivers 3. A1 thins to 1."
}

test "a spoiled route is told when there's another" {
  game = Game(ice_of([3, 3, 3], [[0, 2, 1], [0, 3, 4, 1]]), opener: :west)
  expect told(game, :west_scout, 2)
    == "Your Scout steps to A1. The page's Hauler must find another way."
}

test "each refusal gives its reason" {
  game = Game(ice_of([2, 0, 9], [[0, 2, 1], [0, 3], [0, 4, 1]]), opener: :west)
  places: List<Place> = [0, 1, 2, 3]
  expect places.map(to => refusal(:narrows, game, Step { walker: :west_hauler, to })) == [
    "Your Hauler is already on the west bank.",
    "Your Hauler can't reach the east bank in one step.",
    "A1 has 2 to spare, and your Hauler weighs 3.",
    "A2 is open water now.",
  ]
}

test "the verdict puts the winner's weight first" {
  ice = ice_of([3], [[0, 2, 1]])
  expect verdict(Game(ice, opener: :west)) == "A tie, 0 all"
  expect verdict(played(ice, [(:west_hauler, 2), (:west_hauler, 1)])) == "You win, 3 to 0"
  lost = played(ice, [(:west_scout, 2), (:east_porter, 2), (:west_scout, 1), (:east_porter, 0)])
  expect verdict(lost) == "The page wins, 2 to 1"
}

test "several walkers share a sentence, one for each side" {
  expect told(Game(ice_of([4], [[0, 2, 1]]), opener: :west), :west_hauler, 2)
    == "Your Hauler steps to A1. Your Porter is stranded. The page's Porter and Hauler are stranded."
}
