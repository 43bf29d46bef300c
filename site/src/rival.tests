import random
import ./bridge { BridgeNumber, Span, build }
import ./ice_helpers { ice_of, played }
import ./outcome { outcome_of }

fn match_up(span: Span, number: BridgeNumber, west: Skill, east: Skill) -> Game {
  var game = Game(build(span, number), opener: :west)
  while choose(game, if game.turn() == Side.west { west } else { east }) is some(step) {
    if not game.play(step) { panic("the page chose a step that isn't allowed") }
  }

  game
}

test "the page plays by the rules until the game is over" (span: Span, number: BridgeNumber) {
  expect match_up(span, number, :gentle, :gentle).turn() is none
}

test "with room for only one walker, it sends the heaviest" (skill: Skill) {
  expect choose(Game(ice_of([3], [[0, 2, 1]]), opener: :west), skill)
    == Step { walker: :west_hauler, to: 2 }
}

test "it takes the slab that the other side's Hauler needs" {
  // The west's Hauler is on 2, and only 4 can bear it to the east bank.
  // For its own sake, the page would rather step to 6, which is thicker.
  game =
    played(ice_of([3, 3, 3, 2, 9], [[0, 2, 3, 4, 1], [0, 5, 6, 1], [4, 5]]), [(:west_hauler, 2)])
  expect choose(game, :wily)?.to == 4
}

test "a higher skill wins more often, even when it moves second" {
  (lower, higher) = each((Skill.gentle, Skill.wily), (Skill.wily, Skill.ruthless))
  winners = List.filled_by(20, i => match_up(:narrows, i + 1, lower, higher).leader())
  expect winners.count(side => side == Side.east) > winners.count(side => side == Side.west)
}

// Tries every line of play, and skips nothing.
fn plain_value(mind: Mind, before: Game, step: Step, depth: Int) -> Int {
  game = outcome_of(before, step)?.after else panic("the step isn't allowed")
  if depth == 1 { return mind.weigh(game) }
  values = game.steps().map(reply => plain_value(mind, game, reply, depth - 1))
  (if game.turn() == mind.side { values.max() } else { values.min() }) else mind.weigh(game)
}

test "its search finds as good a step as one that skips nothing" (
  number: BridgeNumber,
  skill: Skill,
  seed: u16,
) {
  set_time_limit(120s)
  var game = Game(build(:narrows, number), opener: :west), rng = random.new(seed)
  for _ in 0..rng.below(12) {
    if rng.choice(game.steps()) is some(step) { expect game.play(step) }
  }

  mind = Mind { side: game.turn() else return, spite: skill.spite }
  expect choose(game, skill).map(step => plain_value(mind, game, step, skill.depth))
    == game.steps().map(step => plain_value(mind, game, step, skill.depth)).max()
}
