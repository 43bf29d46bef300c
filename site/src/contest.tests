import random { Rng }
import ./bridge { BridgeNumber, Span, build }
import ./game { Game }

// A match as the tickets tell it, with a list of steps for each leg that has begun.
data Model {
  setup: Setup,
  openers: [Side; 2],
  legs: List<List<Step>> = [[]],
  was_helped: Bool = false,
}

fn Model.game(self, leg: Int) -> Game {
  var game = Game(build(@setup.span, @setup.number), opener: @openers[leg])
  for step in @legs[leg] { expect game.play(step) }
  game
}

fn Model.total(self, side: Side) -> Int {
  @legs.sum(steps => steps.sum(step => {
    if step.walker.side == side and step.to == side.goal { Int(step.walker.weight) } else { 0 }
  }))
}

type Act = step | undo | hint | begin_return_leg | reload

fn act_out(act: Act, edit contest: Contest, edit model: Model, edit rng: Rng) {
  leg = model.legs.size - 1
  game = model.game(leg)
  is_over = game.steps().is_empty()
  match act {
    :step => if rng.choice(game.steps()) is some(step) {
      expect contest.play(step)
      model.legs[leg].push(step)
    }
    :undo => {
      own = model.legs[leg].find_last_where(step => step.walker.side == :west)
      if own is some(at) and not (leg == 1 and is_over) {
        expect contest.undo() == model.legs[leg][at]
        model.legs[leg].truncate(at)
        model.was_helped = true
      } else {
        expect contest.undo() is none
      }
    }
    :hint => {
      is_due = game.turn() == Side.west
      expect (contest.hint() is not none) == is_due
      if is_due { model.was_helped = true }
    }
    :begin_return_leg => {
      contest.begin_return_leg()
      if leg == 0 and is_over { model.legs.push([]) }
    }
    :reload => {
      later = contest.return_leg.map(story => story.steps())
      contest = replay_match(
        model.setup,
        contest.first_leg.steps(),
        later,
        contest.is_practice,
        opener: contest.first_leg.opener,
      )
    }
  }
}

fn expect_same(contest: Contest, model: Model) {
  game = model.game(model.legs.size - 1)
  expect contest.story().game() == game and contest.first_leg.steps() == model.legs[0]
  expect contest.is_decided() == (model.legs.size == 2 and game.steps().is_empty())
  expect contest.is_practice == model.was_helped
  for side in Side.all {
    expect contest.total(side) == model.total(side)
    expect (contest.leader() == side) == (model.total(side) > model.total(side.other()))
  }
}

test "a random match follows the model to its end, and then stays as it is" (
  span: Span,
  number: BridgeNumber,
  page_goes_first: Bool,
  seed: u16,
) {
  set_time_limit(120s)
  openers: [Side; 2] = if page_goes_first { [:east, :west] } else { [:west, :east] }
  var rng = random.new(seed), model = Model { setup: Setup { span, number }, openers }
  var contest = Contest(model.setup, :two_legs, opener: openers[0])
  while not contest.is_decided() {
    rare: Act = if rng.chance(0.2) { :hint } else { :undo }
    usual: List<Act> = [:step, :step, :step, :begin_return_leg, :reload]
    act_out(
      if rng.chance(0.02) { rare } else { usual[rng.below(5)] },
      edit contest,
      edit model,
      edit rng,
    )
    expect_same(contest, model)
  }

  expect model.legs.map(steps => steps[0].walker.side) == openers[..]
  decided = contest
  for act in Act.all { act_out(act, edit contest, edit model, edit rng) }
  expect contest == decided
}

test "a single crossing has no return leg, can be undone at its end, and is never practice" {
  var contest = Contest(Setup {}, :one_crossing, opener: :west), rng = random.new(1)
  expect contest.hint() is not none
  while rng.choice(contest.story().game().steps()) is some(step) { expect contest.play(step) }
  contest.begin_return_leg()
  expect contest.return_leg is none and not contest.is_decided()
  expect contest.undo() is not none and not contest.is_practice
}

test "a crossing that the page opens has the same ice, and is undone as far as that step" (
  span: Span,
  number: BridgeNumber,
  seed: u16,
) {
  set_time_limit(120s)
  setup = Setup { span, number }
  var contest = Contest(setup, :one_crossing, opener: :east), rng = random.new(seed)
  expect contest.story().start.ice == Contest(setup, :one_crossing, opener: :west).story().start.ice
  while rng.choice(contest.story().game().steps()) is some(step) { expect contest.play(step) }
  steps = contest.story().steps()
  expect steps[0].walker.side == :east
  expect replay_crossing(setup, steps, opener: :east) == contest

  while contest.can_undo() { expect contest.undo() is not none }
  own = steps.find_where(step => step.walker.side == :west) else steps.size
  expect contest.undo() is none and contest.story().steps() == steps[..own]
}

test "a save can't skip to the return leg" {
  opening = Step { walker: :east_scout, to: 26 }
  expect replay_match(Setup {}, [], [opening], false, opener: :west)
    == Contest(Setup {}, :two_legs, opener: :west)
}
