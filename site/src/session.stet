// The game that's being played, and whose move it is. The person leads the west.
import ./bridge { BridgeNumber }
import ./contest { Contest, Kind }
import ./copies
import ./game { Step }
import ./motion { Motion }
import ./outcome { Outcome, outcome_of }
import ./record { Receipt }
import ./rival
import ./saves { Saved }
import ./sound
import ./story { Setup }
import ./walkers { Side, Walker }
import ./web { Place, east_bank }
import ./words

// It's `stopped` from when the page can move again until the person's next step.
pub type Finishing = off | under_way | stopped

const thinking_time = 150ms

var opened = copies.to_open()
pub var contest = @opened.contest()
pub live story = @contest.story()
pub live setup = @story.setup

// It's settled by a match's last step, and saved, since the record may change afterward.
pub var receipt: Receipt? = @opened.receipt()

// The answer to something that the person tried, such as a step onto thin ice.
pub var notice = ""
var preferred = Walker.west_hauler
var pointed: Place? = none
var focused: Place? = none
pub var tapped: Step? = none
pub var hint: Step? = none
pub var finishing = Finishing.off
var step_began = Clock.monotonic()

pub live game = @story.game()

// A side's turn lasts until its step has played out.
pub live turn: Side? = if play_out.running {
  @story.outcomes.last()?.step.walker.side
} else {
  @game.turn()
}

live is_finishing = @finishing == :under_way
pub live is_your_move = @turn == Side.west and not play_out.running and not @is_finishing
pub live is_over = @turn is none

pub live can_undo = @contest.can_undo()

// When the walker who was chosen can't go on, the heaviest one who can takes over.
pub live chosen: Walker = if @game.status(@preferred) == :walking {
  @preferred
} else {
  Side.west.party().last_where(walker => @game.status(walker) == :walking) else @preferred
}

// What each of the chosen walker's steps would do, from the west bank to the east. Slabs are
// numbered in the order of their names.
pub live choices: List<Outcome> = if @is_your_move {
  @game.steps()
    .filter(step => step.walker == @chosen)
    .sorted_by(step => (step.to == east_bank, step.to))
    .filter_map(step => outcome_of(@game, step))
} else {
  []
}

pub live pointed_choice: Outcome? = @choices.first_where(choice => choice.step.to == @pointed)

pub live preview: Outcome? = @pointed_choice
  else @choices.first_where(choice => choice.step.to == @focused)
  else @choices.first_where(choice => choice.step == @tapped)
  else @choices.first_where(choice => choice.step == @hint)

// Once the page can't move, the person may leave the rest of the walk to it.
pub live can_finish = @is_your_move and not @game.can_move(:east)

pub fn random_number() -> BridgeNumber { 1 + Random.below(9999) }

pub fn begin(next: Setup, kind: Kind, first: Side) {
  @contest = Contest(next, kind, opener: first)
  @receipt = none
  note_fresh_ice()
}

pub fn begin_return_leg() {
  @contest.begin_return_leg()
  note_fresh_ice()
}

fn note_fresh_ice() {
  @preferred = :west_hauler
  note_rewind()
}

// Takes back the person's last step, and all that the page has done since.
pub fn undo() {
  undone = @contest.undo() else return
  @preferred = undone.walker
  note_rewind()
}

fn note_rewind() {
  play_out.stop()
  @finishing = :off
  note_change()
}

fn note_change() {
  copies.save(as_saved())
  clear_status()
}

fn clear_status() {
  @hint = none
  @notice = ""
  look_away()
}

fn as_saved() -> Saved { Saved.of(@contest, @receipt) }

// Back and Forward can wake a page as it was left, though the tab has played on in another visit.
task follow_the_tab {
  copies.adopt(as_saved())
  loop {
    await Window.wait_for(["pageshow"])
    catch_up()
  }
}

fn catch_up() {
  // It counts no result, and leaves alone the game that a new tab would open.
  claim never uses Storage.set except [copies.adopt]

  latest = copies.to_wake_to() else return
  if latest == as_saved() { return }
  @contest = latest.contest()
  @receipt = latest.receipt()
  @preferred = :west_hauler
  @finishing = :off
  play_out.stop()
  clear_status()
  copies.adopt(as_saved())
}

pub fn choose(walker: Walker) {
  if @game.status(walker) == :walking {
    @preferred = walker
    @notice = ""
  } else {
    explain(words.why_idle(@game, walker))
  }

  look_away()
}

// A hint or a tap's preview would be shown in place of the notice, so they go.
fn explain(reason: Str) {
  @notice = reason
  @tapped = none
  @hint = none
}

pub fn point_at(place: Place?) { @pointed = place }

// The keys take over from a pointer that's at rest.
pub fn focus_on(place: Place?) {
  @focused = place
  if place is not none and place != @pointed { @pointed = none }
}

fn look_away() {
  @pointed = none
  @focused = none
  @tapped = none
}

pub fn give_hint() {
  if not @is_your_move { return }
  was_practice = @contest.is_practice
  step = @contest.hint() else return
  if @contest.is_practice != was_practice { copies.save(as_saved()) }
  choose(step.walker)
  @hint = step
}

pub fn finish() { @finishing = :under_way }

pub fn step_to(to: Place) {
  if not @is_your_move { return }
  step = Step { walker: @chosen, to }
  if @game.allows(step) {
    take_step(step)
  } else {
    explain(words.refusal(@setup.span, @game, step))
  }
}

// A tap takes the step that's previewed, and only previews any other.
pub fn tap(to: Place) {
  claim before take_step(taken) { old @preview?.step == taken }

  if not @is_your_move { return }
  step = Step { walker: @chosen, to }
  if @preview?.step == step {
    take_step(step)
    return
  }

  look_away()
  if @game.allows(step) { @tapped = step } else { explain(words.refusal(@setup.span, @game, step)) }
}

fn take_step(step: Step) {
  if not @contest.play(step) { panic("the step isn't allowed") }
  if @contest.is_decided() { @receipt = record.enter(@contest) }
  outcome = @story.outcomes[@story.outcomes.size - 1]
  if @finishing == :stopped and step.walker.side == :west { @finishing = :off }
  if @is_finishing and outcome.after.can_move(:east) { @finishing = :stopped }
  note_change()
  sound.accompany(outcome)
  play_out(outcome)
}

action play_out(outcome: Outcome) {
  restart if running

  @step_began = Clock.monotonic()
  await sleep(motion.duration(outcome))
}

// The step that's playing out now, if there is one.
pub fn current_motion() -> Motion? {
  if not play_out.running { return none }
  Motion { outcome: try @story.outcomes.last(), elapsed: Clock.monotonic() - @step_began }
}

task play_for_the_page {
  run while (@turn == Side.east or (@is_finishing and not @is_over)) and not play_out.running

  await sleep(thinking_time)
  if rival.play_on(@game, @setup.skill) is some(step) { take_step(step) }
}
