// A crossing, or one leg of a match, so far: its setup, the side that opened it, and what each step
// did.
import json { Json }
import ./bridge { BridgeNumber, Span, build }
import ./game { Game, Step }
import ./outcome { Outcome, outcome_of }
import ./rival { Skill }
import ./walkers { Side }

pub data Setup is Json { span: Span = :strait, number: BridgeNumber = 373, skill: Skill = :gentle }

pub type Story {
  pub readonly setup: Setup,
  pub readonly opener: Side,
  pub readonly start: Game,
  pub readonly outcomes: List<Outcome>,
}
  // It starts on its own bridge, and each step is taken from where the one before it left off.
  claim identical(@start, Game(build(@setup.span, @setup.number), opener: @opener))
  claim every i, outcome in @outcomes {
    identical(outcome_of(game_after(@start, @outcomes, i), outcome.step), some(outcome))
  }

spec fn game_after(start: Game, outcomes: [Outcome], step_count: Int) -> Game {
  require 0 <= step_count <= outcomes.size

  if step_count == 0 { start } else { outcomes[step_count - 1].after }
}

pub fn Story.new(setup: Setup, opener: Side) -> Story {
  claim result.setup == setup and result.opener == opener and result.outcomes.is_empty()

  Story {
    setup,
    opener,
    start: Game(build(setup.span, setup.number), opener: opener),
    outcomes: [],
  }
}

// How things stand now.
pub fn Story.game(self) -> Game {
  claim identical(result, game_after(@start, @outcomes, @outcomes.size))

  @outcomes.last()?.after else @start
}

pub fn Story.steps(self) -> List<Step> { @outcomes.map(outcome => outcome.step) }

// Takes a step, or returns false if the rules don't allow it.
pub fn Story.play(edit self, step: Step) -> Bool {
  claim result == (old self).game().allows(step)
  claim if not result { identical(self, old self) }
  claim if result {
    @setup == old @setup and @opener == old @opener and @steps() == (old self).steps() + [step]
  }

  outcome = outcome_of(@game(), step) else return false
  @outcomes.push(outcome)
  true
}

// Plays the steps in order, as far as the first that isn't allowed.
pub fn replay(setup: Setup, steps: [Step], opener: Side) -> Story {
  spec kept = result.outcomes.size
  claim result.setup == setup and result.opener == opener
  claim kept <= steps.size and result.steps() == steps[..kept]
  claim kept == steps.size or not result.game().allows(steps[kept])

  var story = Story(setup, opener: opener)
  for i, step in steps {
    invariant story.setup == setup and story.opener == opener and story.steps() == steps[..i]

    if not story.play(step) { break }
  }

  story
}

// Takes back the west's last step and all that came after it, and returns that step.
pub fn Story.undo(edit self) -> Step? {
  spec was = old @outcomes
  claim (result is none) == every outcome in was { outcome.step.walker.side == :east }
  claim @setup == old @setup and @opener == old @opener and @outcomes.size <= was.size
  claim identical(@outcomes[..], was[..@outcomes.size])
  claim result == was.get(@outcomes.size)?.step
  claim every i in @outcomes.size..was.size {
    (was[i].step.walker.side == :west) == (i == @outcomes.size)
  }

  last = try @outcomes.find_last_where(outcome => outcome.step.walker.side == :west)
  step = @outcomes[last].step
  @outcomes.truncate(last)
  step
}

// A save holds just the setup, who opened and the steps, and those give the whole story back.
pub proof fn a_replay_loses_nothing(story: Story) {
  claim if replay(story.setup, story.steps(), opener: story.opener) returns again {
    identical(again, story)
  }

  if replay(story.setup, story.steps(), opener: story.opener) returns again {
    same_steps_same_outcomes(again, story, again.outcomes.size)
  }
}

proof fn same_steps_same_outcomes(a: Story, b: Story, count: Int) {
  require a.setup == b.setup and a.opener == b.opener
  require 0 <= count <= min(a.outcomes.size, b.outcomes.size)
  require every i in 0..count { a.outcomes[i].step == b.outcomes[i].step }
  claim every i in 0..count { identical(a.outcomes[i], b.outcomes[i]) }

  if count > 0 { same_steps_same_outcomes(a, b, count - 1) }
}

// Each of 30 slabs has at most 18 units of fuel, and each of six walkers has one.
pub proof fn no_story_is_endless(story: Story) {
  claim story.outcomes.size <= 546

  prove every count in 0..=story.outcomes.size {
    game_after(story.start, story.outcomes, count).fuel() + count <= story.start.fuel()
  }
}
