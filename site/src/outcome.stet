// What a step did. The page previews, animates and logs a step from this, so that all three come
// from the rules themselves.
import ./game { Game, Step }
import ./walkers { Walker }
import ./web { Place, first_slab, is_bank, place_count }

// Only this file can make one, so whatever the page declares from its lists is true.
pub type Outcome {
  pub readonly step: Step,
  pub readonly before: Game,
  pub readonly after: Game,
  pub readonly drifted: List<Place>,
  pub readonly rescued: List<Walker>,
  pub readonly stranded: List<Walker>,
}
  claim @before.allows(@step) and @after.follows(@before, @step)
  claim @after.fuel() < @before.fuel()
  claim every place in 0..place_count { @drifted.has(place) == cuts_off(@before, @step, place) }
  claim every walker: Walker {
    stood = if walker == @step.walker { @step.to } else { @before.place(walker) }
    @rescued.has(walker) == cuts_off(@before, @step, stood)
  }
  claim every walker: Walker {
    @stranded.has(walker)
      == (@before.status(walker) == :walking and @after.status(walker) == :stranded)
  }
  // Whatever the rules above say, a slab that's said to drift has gone, and a rider is home.
  claim every slab in @drifted {
    @before.ice.thickness[slab] > 0 and @after.ice.thickness[slab] == 0
  }
  claim every walker in @rescued { @after.place(walker) == walker.side.home }

// Whether the step leaves ice here that no chain joins to a bank. A slab that melts away doesn't
// count.
pub spec fn cuts_off(before: Game, step: Step, place: Place) -> Bool {
  melted = before.ice.melted(before.place(step.walker), step.walker.weight)
  not is_bank(place) and melted.thickness[place] > 0 and not melted.is_anchored(place)
}

// It's none if the rules don't allow the step.
pub fn outcome_of(before: Game, step: Step) -> Outcome? {
  claim (result is not none) == before.allows(step)
  claim if result is some(outcome) { outcome.step == step and identical(outcome.before, before) }
  claim never panics
  claim terminates

  var after = before
  if not after.play(step) { return none }

  melted = before.ice.melted(before.place(step.walker), step.walker.weight)
  var drifted = List<Place>()
  for slab in first_slab..place_count {
    if after.ice.thickness[slab] < melted.thickness[slab] { drifted.push(slab) }
  }

  rescued = Walker.all.filter(walker => drifted.has(place_after_step(before, step, walker)))
  stranded = Walker.all.filter(
    walker => after.status(walker) == :stranded and before.status(walker) != :stranded
  )
  Outcome { step, before, after, drifted, rescued, stranded }
}

fn place_after_step(before: Game, step: Step, walker: Walker) -> Place {
  if walker == step.walker { step.to } else { before.place(walker) }
}

// Where a walker stood once the step was taken, and before any boat came.
pub fn Outcome.stood(self, walker: Walker) -> Place { place_after_step(@before, @step, walker) }

// The place that the walker stepped off.
pub fn Outcome.left(self) -> Place { @before.place(@step.walker) }

// The thickness that the walker left behind, even if that then drifted. A bank has none.
pub fn Outcome.remains(self) -> Int? {
  claim (result is none) == is_bank(@before.place(@step.walker))
  claim if result is some(units) and not @drifted.has(@left()) {
    units == @after.ice.thickness[@left()]
  }

  if is_bank(@left()) { none } else { @before.ice.thickness[@left()] - @step.walker.weight }
}

// Whether the step strands any of the mover's own party, or sets the mover adrift.
pub fn Outcome.is_costly(self) -> Bool {
  spec strands_own = any walker in @step.walker.side.party() {
    @before.status(walker) == :walking and @after.status(walker) == :stranded
  }

  claim result == (strands_own or cuts_off(@before, @step, @step.to))

  @rescued.has(@step.walker) or @stranded.any(walker => walker.side == @step.walker.side)
}
