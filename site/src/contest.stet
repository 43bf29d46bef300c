// What's being played: one crossing, or a match of two legs on the same bridge.
import ./bridge { build }
import ./game { Game, Step }
import ./ice { Ice }
import ./rival
import ./story { Setup, Story, a_replay_loses_nothing, replay }
import ./walkers { Side, Walker }

pub table Kind | title: Str {
  one_crossing | "One crossing"
  two_legs     | "A match of two legs"
}

// A single crossing has only a first leg.
pub type Contest {
  pub readonly kind: Kind,
  pub readonly first_leg: Story,
  pub readonly return_leg: Story?,
  pub readonly is_practice: Bool,
}
  // Each side opens one leg, and the return leg comes only once the first is over.
  claim if @return_leg is some(leg) {
    leg.opener != @first_leg.opener
      and leg.setup == @first_leg.setup
      and @first_leg.game().turn() is none
  }
  claim @kind == :two_legs or (@return_leg is none and not @is_practice)
  // Practice is for good, nothing goes back into the first leg, and a decided match stays as it is.
  claim every method { @is_practice or not old @is_practice }
  claim every method {
    @kind == old @kind
      and @first_leg.setup == old @first_leg.setup
      and @first_leg.opener == old @first_leg.opener
  }
  claim every method {
    if old @return_leg is not none {
      @return_leg is not none and identical(@first_leg, old @first_leg)
    }
  }
  claim every method {
    if (old self).is_decided() { identical(self, old self) }
  }

// The ice is whole, everyone is at home, and the opener has the turn unless it can't move.
spec fn is_start(game: Game, whole: Ice, opener: Side) -> Bool {
  identical(game.ice, whole)
    and (game.turn() == opener) == game.can_move(opener)
    and every walker: Walker { game.place(walker) == walker.side.home }
}

pub fn Contest.new(setup: Setup, kind: Kind, opener: Side) -> Contest {
  claim result.kind == kind and result.first_leg.setup == setup and not result.is_practice
  claim result.first_leg.outcomes.is_empty() and result.return_leg is none
  claim result.first_leg.opener == opener

  // A water and a number give the same ice whoever goes first, and the side that's asked to does.
  claim if build(setup.span, setup.number) returns ice {
    is_start(result.story().game(), ice, opener)
  }

  Contest { kind, first_leg: Story(setup, opener: opener), return_leg: none, is_practice: false }
}

// The leg that's being played, or has just ended.
pub fn Contest.story(self) -> Story { @return_leg else @first_leg }

pub fn Contest.is_between_legs(self) -> Bool {
  @kind == :two_legs and @return_leg is none and @first_leg.game().turn() is none
}

// Whether it's a match whose last step has been taken.
pub fn Contest.is_decided(self) -> Bool {
  claim result
    == (@kind == :two_legs
      and @first_leg.game().turn() is none
      and @return_leg is some(last)
      and last.game().turn() is none)

  @return_leg is some(leg) and leg.game().turn() is none
}

// Takes a step in the current leg, or returns false if the rules don't allow it.
pub fn Contest.play(edit self, step: Step) -> Bool {
  claim result == (old self).story().game().allows(step)
  claim if not result { identical(self, old self) }
  claim if result { @story().steps() == (old self).story().steps() + [step] }
  claim @is_practice == old @is_practice and (@return_leg is none) == (old @return_leg is none)

  if edit @return_leg is some(leg) { leg.play(step) } else { @first_leg.play(step) }
}

pub fn Contest.begin_return_leg(edit self) {
  claim if (old self).is_between_legs() {
    @return_leg is some(leg) and leg.outcomes.is_empty()
  } else {
    identical(self, old self)
  }

  claim identical(@first_leg, old @first_leg) and @is_practice == old @is_practice

  if @is_between_legs() {
    @return_leg = Story(@first_leg.setup, opener: @first_leg.opener.other())
  }
}

pub fn Contest.can_undo(self) -> Bool {
  spec has_stepped = any step in @story().steps() { step.walker.side == :west }
  claim result == (has_stepped and not @is_decided())

  not @is_decided() and @story().outcomes.any(outcome => outcome.step.walker.side == :west)
}

// Takes back the west's last step in this leg and all that came after it, and returns that step.
pub fn Contest.undo(edit self) -> Step? {
  claim (result is not none) == (old self).can_undo()
  claim if result is none {
    identical(self, old self)
  } else {
    @is_practice == (@kind == :two_legs)
  }

  // Whatever the rule above says, the page's opening step stays.
  spec opening = (old self).story().steps().first()
  claim if opening?.walker.side == Side.east { @story().steps().first() == opening }

  if not @can_undo() { return none }
  @is_practice = @kind == :two_legs
  if edit @return_leg is some(leg) { leg.undo() } else { @first_leg.undo() }
}

// The best step that the page can find for the west, if it's the west's turn.
pub fn Contest.hint(edit self) -> Step? {
  claim (result is not none) == ((old self).story().game().turn() == Side.west)
  claim if result is some(step) {
    @story().game().allows(step)
      and identical(self, Contest { ..old self, is_practice: @kind == :two_legs })
  } else {
    identical(self, old self)
  }

  game = @story().game()
  if game.turn() != Side.west { return none }
  @is_practice = @kind == :two_legs
  rival.choose(game, :ruthless)
}

// The weight that a side has delivered so far, in both legs.
pub fn Contest.total(self, side: Side) -> Int {
  spec second = if @return_leg is some(leg) { delivered(leg, side) } else { 0 }
  claim result == delivered(@first_leg, side) + second

  @first_leg.game().score(side) + (@return_leg.map(leg => leg.game().score(side)) else 0)
}

spec fn delivered(leg: Story, side: Side) -> Int {
  side.party()
    .sum(walker => if leg.game().place(walker) == side.goal { Int(walker.weight) } else { 0 })
}

// The side with the larger total, or none for a tie.
pub fn Contest.leader(self) -> Side? {
  claim every side: Side { (result == side) == (@total(side) > @total(side.other())) }

  lead = @total(:west) - @total(:east)
  if lead > 0 { :west } else if lead < 0 { :east } else { none }
}

pub fn replay_crossing(setup: Setup, steps: [Step], opener: Side) -> Contest {
  Contest {
    kind: :one_crossing,
    first_leg: replay(setup, steps, opener: opener),
    return_leg: none,
    is_practice: false,
  }
}

// A return leg is dropped if the first leg's steps don't reach its end.
pub fn replay_match(
  setup: Setup,
  steps: [Step],
  return_steps: List<Step>?,
  is_practice: Bool,
  opener: Side,
) -> Contest {
  claim result.kind == :two_legs and result.is_practice == is_practice

  first_leg = replay(setup, steps, opener: opener)
  return_leg: Story? = if return_steps is some(later) and first_leg.game().turn() is none {
    replay(setup, later, opener: opener.other())
  } else {
    none
  }

  Contest { kind: :two_legs, first_leg, return_leg, is_practice }
}

// A match is fair: each side opens a leg, and both start on the whole of the same bridge.
pub proof fn the_legs_start_alike(contest: Contest, return_leg: Story, side: Side) {
  require identical(contest.return_leg, some(return_leg))

  spec first_leg = contest.first_leg
  spec start = if side == first_leg.opener { first_leg.start } else { return_leg.start }
  claim if build(first_leg.setup.span, first_leg.setup.number) returns ice {
    is_start(start, ice, side)
  }
}

// What a save holds of a single crossing gives it back, with the same opener and the same steps.
pub proof fn a_replay_loses_no_crossing(contest: Contest) {
  require contest.kind == :one_crossing

  spec only = contest.first_leg
  claim if replay_crossing(only.setup, only.steps(), opener: only.opener) returns again {
    identical(again, contest)
  }

  a_replay_loses_nothing(only)
}

// What a save holds of a match gives the whole match back.
pub proof fn a_replay_loses_no_match(contest: Contest) {
  require contest.kind == :two_legs

  spec first = contest.first_leg
  spec later = contest.return_leg.map(leg => leg.steps())
  claim if replay_match(
    first.setup,
    first.steps(),
    later,
    contest.is_practice,
    opener: first.opener,
  ) returns again {
    identical(again, contest)
  }

  // Each leg is a story, and a story comes back whole.
  a_replay_loses_nothing(first)
  if contest.return_leg is some(leg) { a_replay_loses_nothing(leg) }
}
