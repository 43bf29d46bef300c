// The controls and the log below the canvas. The whole game can be played from here.
import ./finishing
import ./previews
import ./record
import ./rival { Skill }
import ./session
import ./step_buttons { StepButton }
import ./walkers { Side, Walker }
import ./words

pub view Party(side: Side) {
  live title = if side == :west { "Your party" } else { "The page's party" }

  <section class="party {side.name}" aria-label={@title}>
    <header>
      <h2>{@title}</h2>
      <p><strong class="score">"{session.game.score(side)}"</strong>" of 6 delivered"</p>
    </header>
    <div class="walkers">
      for walker in side.party() {
        status = session.game.status(walker)
        if side == :west {
          <button
            class="plain walker {status.name}"
            aria-pressed={walker == session.chosen and status == :walking}
            on.click={session.choose(walker)}
          >
            <Badge walker={walker}/>
          </button>
        } else {
          <div class="walker {status.name}"><Badge walker={walker}/></div>
        }
      }
    </div>
  </section>
}

view Badge(walker: Walker) {
  <span class="weight">"{walker.weight}"</span>
  <b>{walker.title}</b>
  <small>{words.whereabouts(session.setup.span, session.game, walker)}</small>
}

fn prompt() -> Text {
  if session.preview is some(outcome) {
    lead = if outcome.step == previews.hint { "Hint" } else { "If you go there" }
    close = if outcome.step == previews.tapped { " Tap again to go." } else { "" }
    return "{lead}: {words.describe(session.setup.span, outcome)}{close}"
  }

  if not previews.notice.is_empty() { return previews.notice }
  if session.story.outcomes.last() is some(outcome) {
    last_step = words.describe(session.setup.span, outcome)
    if finishing.has_stopped and session.is_your_move {
      return "{last_step} Finishing stopped, because the page could move again."
    }

    return last_step
  }

  "Get more weight to the far bank than the page does. Pick a walker, then a ringed slab. Leaving a slab melts it by the walker's weight."
}

fn heading() -> Text {
  match session.turn {
    some(:west) => if session.is_your_move { "Your move" } else { "Your party is on the move" }
    some(:east) => "The page's move"
    none => "The crossing is over"
  }
}

pub view Turn() {
  <section class="turn" tabindex="-1">
    <h2>{heading()}</h2>
    <div class="choices">
      for choice in session.choices key choice.step.to { <StepButton outcome={choice}/> }
      if session.can_finish {
        <button class="ghost small finish" on.click={finishing.start()}>"Finish for me"</button>
      }
    </div>
    // This comes last, so that a long preview can't push a button from under the pointer.
    <p class="prompt" role="status">{prompt()}</p>
  </section>
}

pub view Record() {
  <section class="record">
    <h2>"Your record"</h2>
    <ul>
      for skill in Skill.all {
        won = record.count(skill, :won)
        tied = record.count(skill, :tied)
        lost = record.count(skill, :lost)
        <li>"{skill.title}: {won} won, {tied} tied, {lost} lost"</li>
      }
    </ul>
  </section>
}

pub view Logbook() {
  <section class="logbook">
    <h2>"Logbook"</h2>
    if session.story.outcomes.is_empty() {
      <p class="muted">"Nobody has set foot on the ice yet."</p>
    } else {
      <ol reversed tabindex="0" aria-label="Steps, latest first">
        for i, outcome in reverse session.story.outcomes key i {
          <li class={outcome.step.walker.side.name}>
            {words.describe(session.setup.span, outcome)}
          </li>
        }
      </ol>
    }
  </section>
}
