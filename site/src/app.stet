import icons { Icon }
import ./board { Board }
import ./chooser { Chooser }
import ./panels { Logbook, Party, Turn }
import ./session

var is_choosing = false

view Page() {
  <main>
    <Masthead/>
    <Board/>
    <div class="controls"><Party side={:west}/><Turn/><Party side={:east}/></div>
    <div class="notes"><Logbook/></div>
    if @is_choosing { <Chooser on.close={@is_choosing = false}/> }
  </main>
}

view Masthead() {
  setup = session.setup

  <header class="masthead">
    <h1>"The Thinning Ice Bridge"</h1>
    <p class="setup">"{setup.span.title} · No. {setup.number} · {setup.skill.title} rival"</p>
    <div class="tools">
      <button class="ghost small" disabled={not session.can_undo} on.click={session.undo()}>
        <Icon name={icons.undo_2}/>"Undo"
      </button>
      <button class="small" on.click={@is_choosing = true}>
        <Icon name={icons.snowflake}/>"New crossing"
      </button>
    </div>
  </header>
}
