// The rules of a crossing. Only `Game.play` changes a game, so its claims cover both players.
import json { Json }
import ./ice { Ice }
import ./walkers { Side, Walker, Weight, walker_count }
import ./web { Marks, Place, east_bank, first_slab, is_bank, place_count, west_bank }

part game_lemmas

pub data Step is Json { walker: Walker, to: Place }
pub type Status = walking | stranded | delivered

type Places = [Place; walker_count]

pub type Game { pub readonly ice: Ice, places: Places, pub readonly last_mover: Side }
  // Nobody ever stands on open water, or on ice that's too thin for all who are on it.
  claim every slab in first_slab..place_count { load(@places, slab) <= @ice.thickness[slab] }

// The weight of all who are on a place, from both sides.
fn load(places: Places, place: Place) -> Int {
  spec scouts = [places[0], places[3]].count(at => at == place)
  spec porters = [places[1], places[4]].count(at => at == place)
  spec haulers = [places[2], places[5]].count(at => at == place)
  claim result == scouts + 2 * porters + 3 * haulers

  Walker.all.sum(walker => if places[Int(walker)] == place { Int(walker.weight) } else { 0 })
}

// Everyone starts on their own bank, and the opener moves first.
pub fn Game.new(ice: Ice, opener: Side) -> Game {
  claim every walker: Walker { result.place(walker) == walker.side.home }
  claim identical(result.ice, ice)
  claim (result.turn() == opener) == result.can_move(opener)

  places: Places = [west_bank, west_bank, west_bank, east_bank, east_bank, east_bank]
  Game { ice, places, last_mover: opener.other() }
}

pub fn Game.place(self, walker: Walker) -> Place { @places[Int(walker)] }

// The thickness that a slab will have left once its riders have gone.
pub fn Game.spare(self, slab: Place) -> Int {
  claim result + load(@places, slab) == @ice.thickness[slab]
  claim is_bank(slab) or 0 <= result <= @ice.thickness[slab]

  @ice.thickness[slab] - load(@places, slab)
}

// Whether a place could take this weight as well as all who are on it.
pub fn Game.bears(self, place: Place, weight: Weight) -> Bool {
  claim result == (is_bank(place) or load(@places, place) + weight <= @ice.thickness[place])

  is_bank(place) or @spare(place) >= weight
}

pub fn Game.footing(self, weight: Weight) -> Marks {
  claim every place in 0..place_count { result[place] == @bears(place, weight) }

  var footing: Marks = [true; place_count]
  for slab in first_slab..place_count { footing[slab] = @bears(slab, weight) }
  footing
}

// Whether some chain of places that can each bear the walker leads to the far bank.
pub spec fn Game.has_route(self, walker: Walker) -> Bool {
  @ice.web.connects(@footing(walker.weight), @place(walker), walker.side.goal)
}

pub fn Game.is_delivered(self, walker: Walker) -> Bool { @place(walker) == walker.side.goal }

pub fn Game.status(self, walker: Walker) -> Status {
  claim (result == :delivered) == @is_delivered(walker)
  claim (result == :stranded) == not (@is_delivered(walker) or @has_route(walker))

  if @is_delivered(walker) { return :delivered }
  reached = @ice.web.reach(@footing(walker.weight), @place(walker))
  if reached[walker.side.goal] { :walking } else { :stranded }
}

pub fn Game.can_move(self, side: Side) -> Bool {
  claim result == any walker: Walker { walker.side == side and @status(walker) == :walking }

  side.party().any(walker => @status(walker) == :walking)
}

// The sides take turns, but one that can't move is passed over. It's none once the game is over.
pub fn Game.turn(self) -> Side? {
  claim (result is none) == every walker: Walker { @status(walker) != :walking }
  claim if result is some(side) { @can_move(side) }
  claim if result == @last_mover { not @can_move(@last_mover.other()) }

  if @can_move(@last_mover.other()) { return @last_mover.other() }
  if @can_move(@last_mover) { @last_mover } else { none }
}

// On its side's turn, a walker who has a route and hasn't crossed may follow any one link to a
// place that bears it.
pub fn Game.allows(self, step: Step) -> Bool {
  spec walker = step.walker
  spec is_due = walker.side != @last_mover or not @can_move(walker.side.other())
  spec is_free = @place(walker) != walker.side.goal and @has_route(walker)
  spec is_linked = @ice.web.neighbors[@place(walker)].has(step.to)
  claim result == (is_due and is_free and is_linked and @bears(step.to, walker.weight))

  // Whatever the rule above says, nobody passes by standing still, or steps through the ice.
  claim if result { step.to != @place(walker) }
  claim if result and not is_bank(step.to) { @ice.thickness[step.to] >= walker.weight }

  @ice.web.joins(@place(step.walker), step.to)
    and @bears(step.to, step.walker.weight)
    and @status(step.walker) == :walking
    and @turn() == step.walker.side
}

// Every step that can be taken now.
pub fn Game.steps(self) -> List<Step> {
  claim every step: Step { result.has(step) == @allows(step) }
  claim result.is_empty() == (@turn() is none)
  claim never panics
  claim terminates

  side = @turn() else return []
  var steps = List<Step>()
  for lighter, walker in side.party() {
    invariant every step: Step {
      steps.has(step) == (@allows(step) and step.walker.weight <= lighter)
    }

    if @status(walker) != :walking { continue }
    neighbors = @ice.web.neighbors[@place(walker)]
    for seen, to in neighbors {
      invariant every step: Step {
        is_seen = step.walker == walker and neighbors[..seen].has(step.to)
        steps.has(step) == (@allows(step) and (step.walker.weight <= lighter or is_seen))
      }

      if @bears(to, walker.weight) { steps.push(Step { walker, to }) }
    }
  }

  prove every walker: Walker {
    if walker.side == side and @status(walker) == :walking { not steps.is_empty() }
  } by {
    a_walker_can_step(self, walker)
  }

  steps
}

// Takes a step, or returns false if the rules don't allow it.
pub fn Game.play(edit self, step: Step) -> Bool {
  claim result == old @allows(step)
  claim if not result { identical(self, old self) }
  claim if result { @follows(old self, step) }

  // Whatever the rule above says, ice never grows.
  claim every slab in first_slab..place_count {
    @ice.thickness[slab] <= (old self).ice.thickness[slab]
  }

  // Nor does a slab ever bear more than it did, so no walker is stranded who could have waited.
  claim every slab in first_slab..place_count { @spare(slab) <= (old self).spare(slab) }
  claim every walker: Walker {
    if (old self).status(walker) == :stranded and @place(walker) == (old self).place(walker) {
      @status(walker) == :stranded
    }
  } by {
    no_route_opens(old self, self, walker)
  }

  // Nobody who has crossed is taken back.
  claim every walker: Walker {
    if (old self).is_delivered(walker) { @is_delivered(walker) }
  }

  // Every game ends, however it's played, since each step uses up some of a limited fuel.
  claim if result { @fuel() < (old self).fuel() } by { a_step_uses_fuel(old self, self, step) }
  claim never panics
  claim terminates

  if not @allows(step) { return false }
  ice = @ice.melted(@place(step.walker), step.walker.weight).drifted()
  self = Game { places: rescued(moved(@places, step), ice), ice, last_mover: step.walker.side }
  true
}

// The slab that's left loses exactly the walker's weight. A slab then goes just if no chain of ice
// holds it, and its riders go home. Nothing else changes.
pub spec fn Game.follows(self, before: Game, step: Step) -> Bool {
  melted = before.ice.melted(before.place(step.walker), step.walker.weight)
  is_ice_right = every slab in first_slab..place_count {
    @ice.thickness[slab] == if melted.is_anchored(slab) { melted.thickness[slab] } else { 0 }
  }

  are_walkers_right = every walker: Walker {
    stood = if walker == step.walker { step.to } else { before.place(walker) }
    @place(walker)
      == if is_bank(stood) or melted.is_anchored(stood) { stood } else { walker.side.home }
  }

  is_ice_right
    and are_walkers_right
    and identical(@ice.web, before.ice.web)
    and @last_mover == step.walker.side
}

// No more steps than this can still be taken. A step off a slab thins it, a step onto one leaves it
// less to spare, and a step straight from bank to bank delivers a walker.
pub spec fn Game.fuel(self) -> Int {
  claim 0 <= result <= 18 * (place_count - first_slab) + walker_count

  @fuel_below(place_count) + Walker.all.count(walker => not @is_delivered(walker))
}

spec fn Game.fuel_below(self, end: Int) -> Int {
  require first_slab <= end <= place_count
  claim 0 <= result <= 18 * (end - first_slab)
  decreases end

  if end == first_slab { 0 } else { @fuel_below(end - 1) + @fuel_in(end - 1) }
}

spec fn Game.fuel_in(self, slab: Place) -> Int { @ice.thickness[slab] + @spare(slab) }

fn moved(places: Places, step: Step) -> Places {
  claim every slab in first_slab..place_count {
    arriving = if slab == step.to { step.walker.weight } else { 0 }
    leaving = if slab == places[Int(step.walker)] { step.walker.weight } else { 0 }
    load(result, slab) == load(places, slab) + arriving - leaving
  }

  var after = places
  after[Int(step.walker)] = step.to
  after
}

// The boat takes home anyone whose slab has gone.
fn rescued(places: Places, ice: Ice) -> Places {
  claim every walker: Walker {
    result[Int(walker)] == landing(walker, places[Int(walker)], ice)
  }

  claim every slab in first_slab..place_count {
    load(result, slab) == if ice.thickness[slab] == 0 { 0 } else { load(places, slab) }
  }

  var after = places
  for walker in Walker.all {
    after[Int(walker)] = landing(walker, places[Int(walker)], ice)
  }

  after
}

fn landing(walker: Walker, place: Place, ice: Ice) -> Place {
  if is_bank(place) or ice.thickness[place] > 0 { place } else { walker.side.home }
}

pub fn Game.score(self, side: Side) -> Int {
  claim result
    == Walker.all.filter(w => w.side == side and @place(w) == side.goal).sum(w => Int(w.weight))

  side.party().sum(walker => if @is_delivered(walker) { Int(walker.weight) } else { 0 })
}

// The side that has delivered the most weight, or none for a tie.
pub fn Game.leader(self) -> Side? {
  claim every side: Side { (result == side) == (@score(side) > @score(side.other())) }

  lead = @score(:west) - @score(:east)
  if lead > 0 { :west } else if lead < 0 { :east } else { none }
}

// A game never jams: on its side's turn, a walker who's still walking has a step to take.
pub proof fn a_walker_can_step(game: Game, walker: Walker) {
  require game.turn() == walker.side and game.status(walker) == :walking
  claim any to in 0..place_count { game.allows(Step { walker, to }) }
}
