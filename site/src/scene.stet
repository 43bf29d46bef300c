// What one frame shows.
import ./game { Game }
import ./motion { Motion }
import ./outcome { Outcome, cuts_off }
import ./spots { spot }
import ./stage { Point, Stage }
import ./walkers { Walker }

// While there's a motion, `game` is how things will stand once it's over.
pub data Scene {
  stage: Stage,
  game: Game,
  choices: List<Outcome>,
  preview: Outcome?,
  motion: Motion?,
}

pub fn Scene.is_afloat(self, walker: Walker) -> Bool {
  claim result
    == (@motion is some(moving)
      and cuts_off(moving.outcome.before, moving.outcome.step, moving.outcome.stood(walker)))

  @motion is some(motion) and motion.outcome.rescued.has(walker)
}

pub fn Scene.feet(self, walker: Walker) -> Point {
  @motion?.feet(@stage, walker) else spot(@stage, @game, walker)
}
