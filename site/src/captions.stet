// What the canvas says about the ice and the walkers. It's apart from the drawing, so that it can
// be proved.
import ./game { Game }
import ./outcome { Outcome, cuts_off }
import ./walkers { Walker }
import ./web { Place }

// A slab with riders also shows what will be left of it when they've gone.
pub fn numerals(game: Game, slab: Place) -> Text {
  spec units = game.ice.thickness[slab]
  spec weight =
    Walker.all.sum(walker => if game.place(walker) == slab { Int(walker.weight) } else { 0 })
  claim result == if weight == 0 { "{units}" } else { "{units}→{units - weight}" }

  thickness = game.ice.thickness[slab]
  if has_riders(game, slab) { "{thickness}→{game.spare(slab)}" } else { "{thickness}" }
}

pub fn has_riders(game: Game, slab: Place) -> Bool { game.spare(slab) < game.ice.thickness[slab] }

pub type Tag = stranded(Walker) | will_drift(Place) | will_strand(Walker)

// `afloat` lists those who are in a rescue boat.
pub fn standing_tags(game: Game, afloat: [Walker]) -> List<Tag> {
  claim every tag: Tag {
    result.has(tag)
      == (tag is :stranded(walker) and game.status(walker) == :stranded and not afloat.has(walker))
  }

  Walker.all
    .filter(walker => game.status(walker) == :stranded and not afloat.has(walker))
    .map(walker => Tag.stranded(walker))
}

pub fn forecast_tags(outcome: Outcome) -> List<Tag> {
  claim every tag: Tag {
    result.has(tag) == match tag {
      :stranded(_) => false
      :will_drift(slab) => cuts_off(outcome.before, outcome.step, slab)
      :will_strand(walker) =>
        outcome.before.status(walker) == :walking and outcome.after.status(walker) == :stranded
    }
  }

  outcome.drifted.map(slab => Tag.will_drift(slab))
    + outcome.stranded.map(walker => Tag.will_strand(walker))
}
