// The page's player. It looks some steps ahead, and weighs what each line of play does for its own
// safest routes against what it does to the other side's.
import json { Json }
import ./game { Game, Step }
import ./outlook { prospects }
import ./walkers { Side }

// `spite` is how much the other side's loss counts, as a percentage of its own gain.
pub table Skill | title: Str | depth: Int | spite: Int {
  gentle        | "Gentle"   | 1          | 20
  wily          | "Wily"     | 3          | 80
  ruthless      | "Ruthless" | 5          | 100
}

Skill is Json

const beyond_any_value = 100_000_000

data Mind { side: Side, spite: Int }
data Option { step: Step, after: Game, value: Int }

pub fn choose(game: Game, skill: Skill) -> Step? {
  // The page never cheats, and never gives up while the game goes on.
  claim if result is some(step) { game.allows(step) } else { game.turn() is none }
  claim terminates

  mind = Mind { side: try game.turn(), spite: skill.spite }
  var best: Step? = none, best_value = -beyond_any_value
  for tried, option in mind.options(game) {
    invariant if best is some(step) { game.allows(step) } else { tried == 0 }

    value = mind.foresee(option, skill.depth - 1, best_value, beyond_any_value)
    if best is none or value > best_value {
      best = option.step
      best_value = value
    }
  }

  best
}

// The step that the page takes by itself: its own, or its best for a person who has asked it to
// finish.
pub fn play_on(game: Game, skill: Skill) -> Step? {
  spec page_can_move = game.can_move(:east)
  claim if result is some(step) { game.allows(step) }
  claim (result is none) == (game.turn() is none or (game.turn() == Side.west and page_can_move))

  // Whatever the rule above says, it never moves for the person while a walker of its own could.
  claim if result is some(step) and step.walker.side == :west {
    every walker in Side.east.party() { game.is_delivered(walker) or not game.has_route(walker) }
  }

  if game.turn() == Side.east { return choose(game, skill) }
  if game.can_move(:east) { none } else { choose(game, :ruthless) }
}

fn Mind.weigh(self, game: Game) -> Int {
  100 * prospects(game, @side) - @spite * prospects(game, @side.other())
}

// The steps that look best to the mover come first, which lets the search skip most of the rest.
fn Mind.options(self, game: Game) -> List<Option> {
  claim every option in result { game.allows(option.step) }
  claim result.is_empty() == (game.turn() is none)

  var options = List<Option>()
  for step in game.steps() {
    var after = game
    if after.play(step) { options.push(Option { step, value: @weigh(after), after }) }
  }

  options.sort_by(option => if option.step.walker.side == @side {
    -option.value
  } else {
    option.value
  })

  options
}

// This is an alpha-beta search. The mind is already sure of `floor`, and its opponent of `ceiling`.
fn Mind.foresee(self, option: Option, depth: Int, floor: Int, ceiling: Int) -> Int {
  require depth >= 0
  decreases depth

  if depth == 0 { return option.value }
  replies = @options(option.after)
  if replies.is_empty() { return option.value }

  var low = floor, high = ceiling
  for reply in replies {
    value = @foresee(reply, depth - 1, low, high)
    if reply.step.walker.side == @side { low = max(low, value) } else { high = min(high, value) }
    if low >= high { break }
  }

  if replies[0].step.walker.side == @side { low } else { high }
}
