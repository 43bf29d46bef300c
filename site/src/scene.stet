// What one frame shows.
import ./game { Game }
import ./motion { Motion }
import ./outcome { Outcome }
import ./spots { spot }
import ./stage { Point, Stage }
import ./walkers { Walker }

// While there's a motion, `game` is how things will stand once it's over.
pub data Scene {
  stage: Stage,
  game: Game,
  choices: List<Outcome>,
  preview: Outcome?,
  motion: Motion?,
}

pub fn Scene.is_afloat(self, walker: Walker) -> Bool {
  @motion is some(motion) and motion.outcome.rescued.has(walker)
}

pub fn Scene.feet(self, walker: Walker) -> Point {
  @motion?.feet(@stage, walker) else spot(@stage, @game, walker)
}
