// Plays random games beside a slow model of the rules, which shares none of their code.
import random { Rng }
import ./bridge { BridgeNumber, Span, build }
import ./game { Game, Status, Step }
import ./ice { Ice, Thickness }
import ./ice_helpers { ice_of }
import ./outcome { outcome_of }
import ./outlook { safest_route }
import ./walkers { Side, Walker }
import ./web { Place }

// A side is known here by its home bank, which is 0 for the west and 1 for the east.
const weights = [1, 2, 3, 1, 2, 3]
const homes = [0, 0, 0, 1, 1, 1]

data Model { links: List<(Int, Int)> = [], ice: List<Int> = [], places: List<Int>, due: Int = 0 }
data Report { drifted: List<Int> = [], rescued: List<Int> = [], stranded: List<Int> = [] }

fn model_of(ice: Ice) -> Model {
  var model = Model { places: homes.map(home => home) }
  for a, neighbors in ice.web.neighbors {
    model.ice.push(ice.thickness[a])
    for b in neighbors { model.links.push((a, b)) }
  }

  model
}

fn Model.flood(self, starts: [Int], is_open: fn(Int) -> Bool) -> Set<Int> {
  var flooded = Set.of(starts)
  loop {
    size = flooded.size
    for (a, b) in @links {
      if flooded.has(a) and is_open(b) { flooded.add(b) }
    }

    if flooded.size == size { return flooded }
  }
}

fn Model.bears(self, place: Int, walker: Int) -> Bool {
  var total = 0
  for other in 0..6 {
    if other == walker or @places[other] == place { total += weights[other] }
  }

  place < 2 or total <= @ice[place]
}

fn Model.is_stranded(self, walker: Int) -> Bool {
  not @flood([@places[walker]], place => @bears(place, walker)).has(1 - homes[walker])
}

fn Model.status(self, walker: Int) -> Status {
  if @is_stranded(walker) { return :stranded }
  if @places[walker] == 1 - homes[walker] { :delivered } else { :walking }
}

// The steps that a side could take if it were its turn, in order of walker and then of place.
fn Model.steps_of(self, side: Int) -> List<(Int, Int)> {
  var steps = List<(Int, Int)>()
  for walker in 0..6 {
    if homes[walker] != side or @status(walker) != :walking { continue }
    for (from, to) in @links {
      if from == @places[walker] and @bears(to, walker) { steps.push((walker, to)) }
    }
  }

  steps.sorted()
}

// The real rule asks who has a route. This one asks who has a step.
fn Model.turn(self) -> Int? {
  [@due, 1 - @due].first_where(side => not @steps_of(side).is_empty())
}

fn Model.score(self, side: Int) -> Int {
  var total = 0
  for walker in 0..6 {
    if homes[walker] == side and @places[walker] == 1 - side { total += weights[walker] }
  }

  total
}

fn Model.step(edit self, walker: Int, to: Int) -> Report {
  var report = Report {}
  was_stranded = List.filled_by(6, other => @is_stranded(other))
  if @places[walker] >= 2 { @ice[@places[walker]] -= weights[walker] }
  @places[walker] = to
  @due = 1 - homes[walker]
  held = @flood([0, 1], place => @ice[place] > 0)
  for place in 0..@ice.size {
    if held.has(place) or @ice[place] == 0 { continue }
    @ice[place] = 0
    report.drifted.push(place)
  }

  for rider in 0..6 {
    if held.has(@places[rider]) { continue }
    @places[rider] = homes[rider]
    report.rescued.push(rider)
  }

  for other in 0..6 {
    if @is_stranded(other) and not was_stranded[other] { report.stranded.push(other) }
  }

  report
}

fn expect_same_position(game: Game, model: Model) {
  expect game.ice.thickness.map(units => Int(units)) == model.ice
  expect game.turn().map(side => Int(side)) == model.turn()
  allowed = model.turn().map(side => model.steps_of(side)) else []
  expect game.steps().map(step => (Int(step.walker), Int(step.to))).sorted() == allowed
  for i, walker in Walker.all {
    expect game.place(walker) == model.places[i]
    expect game.status(walker) == model.status(i)
    expect_sound_route(game, model, walker)
    for to in 0..32 {
      expect game.allows(Step { walker, to }) == allowed.has((i, to))
    }
  }

  for i, side in Side.all {
    expect game.score(side) == model.score(i)
    expect (game.leader() == side) == (model.score(i) > model.score(1 - i))
  }
}

// The dots lead to the far bank over links and slabs that bear the walker, unless it's stranded.
fn expect_sound_route(game: Game, model: Model, walker: Walker) {
  i = Int(walker)
  found = safest_route(game, walker)
  expect (found is none) == model.is_stranded(i)
  route = found else return
  var here = model.places[i]
  for next in route.places {
    expect model.links.has((here, next)) and model.bears(next, i)
    here = next
  }

  expect here == 1 - homes[i]
}

// The events that the numbered bridges seldom show.
type Rarity = drift | rescue | shared_boat | second_chance | rescued_but_stranded | skipped_turn

fn play_beside_model(ice: Ice, opener: Side, edit rng: Rng) -> List<Rarity> {
  var game = Game(ice, opener: opener), met = List<Rarity>()
  var model = Model { ..model_of(ice), due: Int(opener) }
  expect_same_position(game, model)
  while rng.choice(game.steps()) is some(step) {
    outcome = outcome_of(game, step) else panic("a step that was offered has no outcome")
    expect game.play(step)
    report = model.step(Int(step.walker), step.to)
    expect_same_position(game, model)
    expect outcome.after == game
    expect outcome.drifted.map(slab => Int(slab)) == report.drifted
    expect outcome.rescued.map(walker => Int(walker)) == report.rescued
    expect outcome.stranded.map(walker => Int(walker)) == report.stranded

    if not report.drifted.is_empty() { met.push(:drift) }
    if report.rescued.size > 1 { met.push(:shared_boat) }
    if game.turn() == step.walker.side { met.push(:skipped_turn) }
    for rider in outcome.rescued {
      met.push(match (outcome.before.status(rider), game.status(rider)) {
        (:stranded, :walking) => :second_chance
        (:walking, :stranded) => :rescued_but_stranded
        else => :rescue
      })
    }
  }

  expect game.turn() is none
  met
}

test "a random game follows the model to its end" (span: Span, number: BridgeNumber, seed: u16) {
  var rng = random.new(seed)
  for opener in Side.all { _ = play_beside_model(build(span, number), opener, edit rng) }
}

// A few slabs, joined anyhow. It may have dead ends, open water, loose slabs, or banks that touch.
fn tangle(edit rng: Rng) -> Ice {
  var slabs = List<Thickness>(), links = List<List<Place>>()
  for _ in 0..rng.between(1, 7) { slabs.push(rng.below(10)) }
  places: List<Place> = List.filled_by(slabs.size + 2, place => place)
  for _ in 0..places.size + 1 { links.push(rng.sample(places, 2)) }
  ice_of(slabs, links)
}

test "games on small, odd bridges follow the model, and meet every rare event" {
  opener = each(Side.all)
  var rng = random.new(1), met = List<Rarity>()
  for _ in 0..1000 {
    met.append(play_beside_model(tangle(edit rng), opener, edit rng))
  }

  expect Rarity.all.filter(rarity => met.count(other => other == rarity) < 5) == []
}
