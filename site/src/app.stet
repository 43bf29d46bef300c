// The whole page, its masthead and its keys.
import icons { Icon }
import widgets/shortcuts { Command }
import ./board { Board }
import ./chooser { Chooser }
import ./copies
import ./ending { Ending }
import ./guide { Guide }
import ./handover
import ./panels { Logbook, Party, Record, Turn }
import ./pen { CanvasLettering, Lettering }
import ./presses
import ./record
import ./scrolling
import ./session
import ./sound
import ./step_buttons
import ./walkers { Walker }
import ./words

with Lettering = CanvasLettering {}

// Besides the code that keeps games, only `record.enter` writes to the browser's storage.
claim never uses Storage.set except [
  record.enter,
  copies.save,
  copies.adopt,
  handover.replace_entry,
  handover.note_visit,
]

type Shortcut = pick(Walker) | next_step | hint | undo | new_crossing

const commands: List<Command<Shortcut>> = [
  Command { id: :pick(:west_scout), label: "Pick your Scout", keys: "1" },
  Command { id: :pick(:west_porter), label: "Pick your Porter", keys: "2" },
  Command { id: :pick(:west_hauler), label: "Pick your Hauler", keys: "3" },
  Command { id: :next_step, label: "Look at the next step, which Enter takes", keys: "s" },
  Command { id: :hint, label: "Get a hint", keys: "h" },
  Command { id: :undo, label: "Undo your last step", keys: "u" },
  Command { id: :new_crossing, label: "Start a new crossing", keys: "n" },
]

var is_choosing = false
var listener = shortcuts.Listener()

fn run(shortcut: Shortcut) {
  match shortcut {
    :pick(walker) => session.choose(walker)
    :next_step => step_buttons.focus_next()
    :hint => session.give_hint()
    :undo => session.undo()
    :new_crossing => @is_choosing = true
  }
}

view Page() {
  <main
    style.min-height="{scrolling.least_page_height}px"
    on.keydown={if @listener.press(event, commands) is some(shortcut) { run(shortcut) }}
    on.pointerdown={presses.begin(event)}
  >
    <Masthead/>
    if session.contest.kind == :two_legs {
      <p class="standing">{words.standing(session.contest)}</p>
    }
    <div class="board">
      <Board/>
      if session.is_over { <Ending/> }
    </div>
    <div class="controls"><Party side={:west}/><Turn/><Party side={:east}/></div>
    <div class="notes">
      <Record/>
      <Logbook/>
      <Guide>
        <details class="wide-only">
          <summary>"Keys"</summary><shortcuts.Sheet commands={commands}/>
        </details>
      </Guide>
    </div>
    if @is_choosing { <Chooser on.close={@is_choosing = false}/> }
  </main>
}

view Masthead() {
  setup = session.setup

  <header class="masthead">
    <h1>"The Thinning Ice Bridge"</h1>
    <p class="setup">"{setup.span.title} · No. {setup.number} · {setup.skill.title} rival"</p>
    <div class="tools">
      <button
        class="ghost small icon"
        aria-label="Sound"
        aria-pressed={sound.is_on}
        on.click={sound.toggle()}
      >
        <Icon name={if sound.is_on { icons.volume_2 } else { icons.volume_x }}/>
      </button>
      <button
        class="ghost small"
        disabled={not session.is_your_move}
        on.click={session.give_hint()}
      >
        <Icon name={icons.lightbulb}/>"Hint"
      </button>
      <button class="ghost small" disabled={not session.can_undo} on.click={session.undo()}>
        <Icon name={icons.undo_2}/>"Undo"
      </button>
      <button class="small" on.click={@is_choosing = true}>
        <Icon name={icons.snowflake}/>"New crossing"
      </button>
    </div>
  </header>
}
