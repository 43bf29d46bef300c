// "Finish for me", by which the page takes the person's steps for as long as it has none of its
// own.
import ./game { Game }
import ./outcome { Outcome }

// It's `stopped` from when the page can move again until the person's next step.
type Progress = off | under_way | stopped

var progress = Progress.off
pub live is_under_way = @progress == :under_way
pub live has_stopped = @progress == :stopped

pub fn is_possible(game: Game) -> Bool { not game.can_move(:east) }

pub fn start() { @progress = :under_way }
pub fn cancel() { @progress = :off }

pub fn note_step(outcome: Outcome) {
  if @has_stopped and outcome.step.walker.side == :west { @progress = :off }
  if @is_under_way and not is_possible(outcome.after) { @progress = :stopped }
}
