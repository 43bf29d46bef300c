// The game that's being played, whose move it is, and each thing that changes it. The person leads
// the west.
import ./bridge { BridgeNumber }
import ./contest { Contest, Kind }
import ./copies
import ./finishing
import ./game { Step }
import ./motion { Motion }
import ./outcome { Outcome, outcome_of }
import ./previews
import ./record { Receipt }
import ./rival
import ./saves { Saved }
import ./sound
import ./story { Setup }
import ./walkers { Side, Walker }
import ./web { Place, east_bank }
import ./words

const thinking_time = 150ms
const picked_at_first = Walker.west_hauler

var opened = copies.to_open()
pub var contest = @opened.contest()

// It's settled by a match's last step, and saved, since the record may change afterward.
pub var receipt: Receipt? = @opened.receipt()

var preferred = picked_at_first
var step_began = Clock.monotonic()

// In a match, these are the current leg's.
pub live story = @contest.story()
pub live setup = @story.setup
pub live game = @story.game()

// A side's turn lasts until its step has played out.
pub live turn: Side? = if play_out.running {
  @story.outcomes.last()?.step.walker.side
} else {
  @game.turn()
}

pub live is_your_move = @turn == Side.west and not play_out.running and not finishing.is_under_way
pub live is_over = @turn is none
pub live can_undo = @contest.can_undo()
pub live can_finish = @is_your_move and finishing.is_possible(@game)

// When the walker who was chosen can't go on, the heaviest one who can takes over.
pub live chosen: Walker = if @game.status(@preferred) == :walking {
  @preferred
} else {
  Side.west.party().last_where(walker => @game.status(walker) == :walking) else @preferred
}

// What each of the chosen walker's steps would do, from the west bank to the east. Slabs are
// numbered in the order of their names.
pub live choices: List<Outcome> = if @is_your_move {
  @game.steps()
    .filter(step => step.walker == @chosen)
    .sorted_by(step => (step.to == east_bank, step.to))
    .filter_map(step => outcome_of(@game, step))
} else {
  []
}

pub live preview: Outcome? = previews.shown_among(@choices)

fn as_saved() -> Saved { Saved.of(@contest, @receipt) }
fn save() { copies.save(as_saved()) }

// This is all that's reset when the position changes by anything but a step.
fn start_afresh(picked: Walker) {
  @preferred = picked
  play_out.stop()
  finishing.cancel()
  previews.clear()
}

pub fn random_number() -> BridgeNumber { 1 + Random.below(9999) }

pub fn begin(next: Setup, kind: Kind, opener: Side) {
  @contest = Contest(next, kind, opener: opener)
  @receipt = none
  start_afresh(picked_at_first)
  save()
}

pub fn begin_return_leg() {
  @contest.begin_return_leg()
  start_afresh(picked_at_first)
  save()
}

// Takes back the person's last step, and all that the page has done since.
pub fn undo() {
  undone = @contest.undo() else return
  start_afresh(undone.walker)
  save()
}

// Back and Forward can wake a page as it was left, though the tab has played on in another visit.
task follow_the_tab {
  copies.adopt(as_saved())
  loop {
    await Window.wait_for(["pageshow"])
    catch_up()
  }
}

fn catch_up() {
  // It counts no result, and leaves alone the game that a new tab would open.
  claim never uses Storage.set except [copies.adopt]

  latest = copies.to_wake_to() else return
  if latest == as_saved() { return }
  @contest = latest.contest()
  @receipt = latest.receipt()
  start_afresh(picked_at_first)
  copies.adopt(as_saved())
}

pub fn choose(walker: Walker) {
  if @game.status(walker) == :walking {
    @preferred = walker
    previews.drop_notice()
  } else {
    previews.explain(words.why_idle(@game, walker))
  }

  previews.look_away()
}

pub fn give_hint() {
  if not @is_your_move { return }
  was_practice = @contest.is_practice
  step = @contest.hint() else return
  if @contest.is_practice != was_practice { save() }
  choose(step.walker)
  previews.show_hint(step)
}

pub fn step_to(to: Place) {
  if not @is_your_move { return }
  step = Step { walker: @chosen, to }
  if @game.allows(step) { take_step(step) } else { refuse(step) }
}

// A tap takes the step that's previewed, and only previews any other.
pub fn tap(to: Place) {
  claim before take_step(taken) { old @preview?.step == taken }

  if not @is_your_move { return }
  step = Step { walker: @chosen, to }
  if @preview?.step == step {
    take_step(step)
    return
  }

  previews.look_away()
  if @game.allows(step) { previews.show_tap(step) } else { refuse(step) }
}

fn refuse(step: Step) { previews.explain(words.refusal(@setup.span, @game, step)) }

fn take_step(step: Step) {
  if not @contest.play(step) { panic("the step isn't allowed") }
  if @contest.is_decided() { @receipt = record.enter(@contest) }
  outcome = @story.outcomes[@story.outcomes.size - 1]
  finishing.note_step(outcome)
  previews.clear()
  save()
  sound.accompany(outcome)
  play_out(outcome)
}

action play_out(outcome: Outcome) {
  restart if running

  @step_began = Clock.monotonic()
  await sleep(motion.duration(outcome))
}

// The step that's playing out now, if there is one.
pub fn current_motion() -> Motion? {
  if not play_out.running { return none }
  Motion { outcome: try @story.outcomes.last(), elapsed: Clock.monotonic() - @step_began }
}

task play_for_the_page {
  run while (@turn == Side.east or (finishing.is_under_way and not @is_over))
    and not play_out.running

  await sleep(thinking_time)
  if rival.play_on(@game, @setup.skill) is some(step) { take_step(step) }
}
