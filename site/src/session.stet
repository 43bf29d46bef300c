// The game that's being played, and whose move it is. The person leads the west.
import ./bridge { BridgeNumber, Span, build }
import ./game { Game, Step }
import ./outcome { Outcome, outcome_of }
import ./rival { Skill }
import ./walkers { Side, Walker }
import ./web { Place }
import ./words

pub data Setup { span: Span = :strait, number: BridgeNumber = 373, skill: Skill = :gentle }

const thinking_time = 250ms

pub var setup = Setup {}
pub var story: List<Outcome> = []

// The answer to something that the person tried, such as a step onto thin ice.
pub var notice = ""
var preferred = Walker.west_hauler
var aim: Place? = none

live start = Game(build(@setup.span, @setup.number))
pub live game = @story.last()?.after else @start
pub live turn = @game.turn()
pub live is_your_move = @turn == Side.west
pub live is_over = @turn is none

// When the walker who was chosen can't go on, the heaviest one who can takes over.
pub live chosen: Walker = if @game.status(@preferred) == :walking {
  @preferred
} else {
  Side.west.party().last_where(walker => @game.status(walker) == :walking) else @preferred
}

// What each of the chosen walker's steps would do.
pub live choices: List<Outcome> = if @is_your_move {
  @game.steps().filter(step => step.walker == @chosen).filter_map(step => outcome_of(@game, step))
} else {
  []
}

pub live preview: Outcome? = @choices.first_where(choice => choice.step.to == @aim)

pub fn choose(walker: Walker) {
  if @game.status(walker) == :walking {
    @preferred = walker
    @notice = ""
  } else {
    @notice = words.why_idle(@game, walker)
  }

  @aim = none
}

pub fn aim_at(place: Place?) { @aim = place }

pub fn step_to(to: Place) {
  if not @is_your_move { return }
  step = Step { walker: @chosen, to }
  if @game.allows(step) {
    take_step(step)
  } else {
    @notice = words.refusal(@setup.span, @game, step)
  }
}

fn take_step(step: Step) {
  @story.push(outcome_of(@game, step) else panic("the step isn't allowed"))
  @notice = ""
  @aim = none
}

task play_for_the_page {
  run while @turn == Side.east
  restart on @story.size

  await sleep(thinking_time)
  if rival.choose(@game, @setup.skill) is some(step) { take_step(step) }
}
