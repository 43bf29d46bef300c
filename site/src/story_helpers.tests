// Helpers that make games for a page test to start from, and their saves.
import json { Json }
import random
import ./bridge { BridgeNumber, Span }
import ./game { Step }
import ./story { Setup, Story, replay }

// These are the tests' own account of a save, so that a slip in the page's can't change both. They
// leave out who went first, as old saves do, so the person opens the first leg.
data Save is Json { setup: Setup, steps: List<Step> }
data MatchSave is Json { setup: Setup, steps: List<Step>, two_legs: RestOfMatch }
data RestOfMatch is Json { return_steps: List<Step>?, is_practice: Bool, receipt: Text }

pub fn save_of(story: Story) -> Text {
  json.encode(Save { setup: story.setup, steps: story.steps() })
}

pub fn practice_match_save(
  first_leg: Story,
  return_leg: Story? = none,
  receipt: Str = "practice",
) -> Text {
  return_steps = return_leg.map(leg => leg.steps())
  two_legs = RestOfMatch { return_steps, is_practice: true, receipt }
  json.encode(MatchSave { setup: first_leg.setup, steps: first_leg.steps(), two_legs })
}

// The page's first version wrote this, at the end of a game.
pub const first_save: [u8] = embed "golden/first-save.json"

// That game with three steps to go. The person's Scout is on C2, which alone holds D2 to the
// bridge, and the page's Scout is stranded on D2.
pub fn before_the_rescue() -> Story {
  save = json.try_decode<Save>(first_save.utf8_lossy()) else panic("the save can't be read")
  replay(save.setup, save.steps[..29], opener: :west)
}

// The person's Porter and Hauler are on A2, and the page's are on G1 and G3.
pub fn sharing_a2() -> Story {
  replay(
    Setup { number: 95 },
    [
      Step { walker: :west_porter, to: 3 }, Step { walker: :east_hauler, to: 25 },
      Step { walker: :west_hauler, to: 3 }, Step { walker: :east_porter, to: 23 },
    ],
    opener: :west,
  )
}

// A game in which both sides step at random, `count` times or until it's over.
pub fn wander(span: Span, number: BridgeNumber, count: Int) -> Story {
  var told = Story(Setup { span, number, skill: :ruthless }, opener: :west)
  var rng = random.new(number)
  while told.outcomes.size < count and rng.choice(told.game().steps()) is some(step) {
    expect told.play(step)
  }

  told
}
