// The format of a saved game. It holds only the steps, which are played again by the rules when
// it's opened.
import json { Json }
import ./contest { Contest, replay_crossing, replay_match }
import ./game { Step }
import ./record { Receipt }
import ./story { Setup }
import ./walkers { Side }

// `opener` and `steps` are the first leg's. A save that doesn't say who went first is from before
// the page could.
pub data Saved is Json {
  setup: Setup = Setup {},
  opener: Side = :west,
  steps: List<Step> = [],
  two_legs: SavedMatch? = none,
}

// What a match saves besides its first leg.
pub data SavedMatch is Json {
  return_steps: List<Step>?,
  is_practice: Bool,
  receipt: Receipt? = none,
}

pub fn Saved.of(contest: Contest, receipt: Receipt?) -> Saved {
  first_leg = contest.first_leg
  first = Saved { setup: first_leg.setup, opener: first_leg.opener, steps: first_leg.steps() }
  if contest.kind == :one_crossing { return first }
  return_steps = contest.return_leg.map(leg => leg.steps())
  Saved {
    ..first,
    two_legs: SavedMatch { return_steps, is_practice: contest.is_practice, receipt },
  }
}

pub fn Saved.contest(self) -> Contest {
  rest = @two_legs else return replay_crossing(@setup, @steps, opener: @opener)
  replay_match(@setup, @steps, rest.return_steps, rest.is_practice, opener: @opener)
}

pub fn Saved.receipt(self) -> Receipt? { @two_legs?.receipt }
