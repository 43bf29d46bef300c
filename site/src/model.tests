// Plays random games beside a slow model of the rules, which shares none of their code.
import random
import ./bridge { BridgeNumber, Span, build }
import ./game { Game, Step }
import ./walkers { Walker }

const weights = [1, 2, 3, 1, 2, 3]
const homes = [0, 0, 0, 1, 1, 1]

data Model { links: List<(Int, Int)> = [], ice: List<Int> = [], places: List<Int> }

fn model_of(game: Game) -> Model {
  var model = Model { places: homes.map(home => home) }
  for a, neighbors in game.ice.web.neighbors {
    model.ice.push(game.ice.thickness[a])
    for b in neighbors { model.links.push((a, b)) }
  }

  model
}

fn Model.flood(self, starts: [Int], is_open: fn(Int) -> Bool) -> Set<Int> {
  var flooded = Set.of(starts)
  loop {
    size = flooded.size
    for (a, b) in @links {
      if flooded.has(a) and is_open(b) { flooded.add(b) }
    }

    if flooded.size == size { return flooded }
  }
}

fn Model.bears(self, place: Int, walker: Int) -> Bool {
  var total = 0
  for other in 0..6 {
    if other == walker or @places[other] == place { total += weights[other] }
  }

  place < 2 or total <= @ice[place]
}

fn Model.is_stranded(self, walker: Int) -> Bool {
  not @flood([@places[walker]], place => @bears(place, walker)).has(1 - homes[walker])
}

fn Model.step(edit self, walker: Int, to: Int) {
  if @places[walker] >= 2 { @ice[@places[walker]] -= weights[walker] }
  @places[walker] = to
  held = @flood([0, 1], place => @ice[place] > 0)
  for place in 0..@ice.size {
    if not held.has(place) { @ice[place] = 0 }
  }

  for rider in 0..6 {
    if not held.has(@places[rider]) { @places[rider] = homes[rider] }
  }
}

test "a random game follows the model to its end" (span: Span, number: BridgeNumber, seed: u16) {
  var rng = random.new(seed)
  var game = Game(build(span, number))
  var model = model_of(game)
  while rng.choice(game.steps()) is some(step) {
    expect game.play(step)
    model.step(Int(step.walker), step.to)
    expect game.ice.thickness.map(units => Int(units)) == model.ice
    steps = game.steps()
    for i, walker in Walker.all {
      expect game.place(walker) == model.places[i]
      expect (game.status(walker) == :stranded) == model.is_stranded(i)
      for to in 0..32 {
        expect steps.has(Step { walker, to }) == game.allows(Step { walker, to })
      }
    }
  }

  expect game.turn() is none
}
