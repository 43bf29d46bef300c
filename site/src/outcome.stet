// What a step did. The page previews, animates and logs a step from this, so that all three come
// from the rules themselves.
import ./game { Game, Step }
import ./walkers { Walker }
import ./web { Place, first_slab, is_bank, place_count }

pub data Outcome {
  step: Step,
  before: Game,
  after: Game,
  drifted: List<Place>,
  rescued: List<Walker>,
  stranded: List<Walker>,
}

// It's none if the rules don't allow the step.
pub fn outcome_of(before: Game, step: Step) -> Outcome? {
  var after = before
  if not after.play(step) { return none }

  melted = before.ice.melted(before.place(step.walker), step.walker.weight)
  var drifted = List<Place>()
  for slab in first_slab..place_count {
    if after.ice.thickness[slab] < melted.thickness[slab] { drifted.push(slab) }
  }

  rescued = Walker.all.filter(walker => drifted.has(place_after_step(before, step, walker)))
  stranded = Walker.all.filter(
    walker => after.status(walker) == :stranded and before.status(walker) != :stranded
  )
  Outcome { step, before, after, drifted, rescued, stranded }
}

fn place_after_step(before: Game, step: Step, walker: Walker) -> Place {
  if walker == step.walker { step.to } else { before.place(walker) }
}

// Where a walker stood once the step was taken, and before any boat came.
pub fn Outcome.stood(self, walker: Walker) -> Place { place_after_step(@before, @step, walker) }

// The place that the walker stepped off.
pub fn Outcome.left(self) -> Place { @before.place(@step.walker) }

// The thickness that the walker left behind, even if that then drifted. A bank has none.
pub fn Outcome.remains(self) -> Int? {
  if is_bank(@left()) { none } else { @before.ice.thickness[@left()] - @step.walker.weight }
}

// Whether the step strands any of the mover's own party, or sets the mover adrift.
pub fn Outcome.is_costly(self) -> Bool {
  @rescued.has(@step.walker) or @stranded.any(walker => walker.side == @step.walker.side)
}

// Plays the steps in order, as far as the first that isn't allowed.
pub fn replay(start: Game, steps: [Step]) -> List<Outcome> {
  var story = List<Outcome>()
  for step in steps {
    outcome = outcome_of(story.last()?.after else start, step) else break
    story.push(outcome)
  }

  story
}
