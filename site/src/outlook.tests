import random
import ./bridge { BridgeNumber, Span, build }
import ./ice_helpers { ice_of }

test "the safest route takes the thicker ice, and none that's too thin" {
  game = Game(ice_of([2, 7, 2], [[0, 2, 4, 1], [0, 3, 4]]), opener: :west)
  expect safest_route(game, :west_porter)?.places == [3, 4, 1]
  expect safest_route(game, :west_hauler) is none
}

test "two walkers don't count on the same ice" {
  // There's ice for just the Hauler, at a risk of 60 for the slab and 34 for the bank.
  expect prospects(Game(ice_of([3], [[0, 2, 1]]), opener: :west), :west) == 3 * (990 - 94)
}

// Works back from the far bank, and goes over every link as often as there are places.
fn least_risk(game: Game, walker: Walker) -> Int? {
  var risks: [Int?; place_count] = [none; place_count]
  risks[walker.side.goal] = 0
  for _ in 0..place_count {
    for here, neighbors in game.ice.web.neighbors {
      for next in neighbors.filter(place => game.bears(place, walker.weight)) {
        onward = risks[next] else continue
        risk = onward + risk_at(game, walker, next)
        risks[here] = min(risks[here] else risk, risk)
      }
    }
  }

  risks[game.place(walker)]
}

fn risk_at(game: Game, walker: Walker, place: Place) -> Int {
  if is_bank(place) { 34 } else { [60, 48, 40].get(game.spare(place) - walker.weight) else 34 }
}

test "no route is safer than the safest" (
  span: Span,
  number: BridgeNumber,
  walker: Walker,
  seed: u16,
) {
  var game = Game(build(span, number), opener: :west), rng = random.new(seed)
  while rng.choice(game.steps()) is some(step) {
    route = safest_route(game, walker)
    expect route?.risk == least_risk(game, walker)
    expect route?.risk == route?.places.sum(place => risk_at(game, walker, place))
    expect game.play(step)
  }
}
