// The dialog in which a new crossing is set up.
import widgets/dialog
import ./bridge { BridgeNumber, Span }
import ./contest { Kind }
import ./rival { Skill }
import ./session
import ./story { Setup }

// These have to fit the field on a phone.
table manner(skill: Skill) -> Str {
  :gentle   => "mostly keeps to itself"
  :wily     => "looks three steps ahead"
  :ruthless => "looks five steps ahead"
}

pub view Chooser(on.close) {
  var span = session.setup.span
  var skill = session.setup.skill
  var kind = session.contest.kind
  var page_goes_first = session.contest.first_leg.opener == :east
  var number: BridgeNumber? = session.random_number()

  fn set_out() {
    setup = Setup { span: @span, skill: @skill, number: @number else return }
    session.begin(setup, @kind, if @page_goes_first { :east } else { :west })
    on.close()
  }

  <dialog.Dialog aria-label="A new crossing" on.close={on.close()}>
    <form on.submit={set_out()}>
      <h2>"A new crossing"</h2>
      <label>
        "Water"
        <select value={edit @span}>
          for choice in Span.all {
            <option value={choice.name}>"{choice.title}, {choice.slabs().size} slabs"</option>
          }
        </select>
      </label>
      <label>
        "Rival"
        <select value={edit @skill}>
          for choice in Skill.all {
            <option value={choice.name}>"{choice.title}: {manner(choice)}"</option>
          }
        </select>
      </label>
      <label>
        "Play"
        <select value={edit @kind}>
          for choice in Kind.all { <option value={choice.name}>{choice.title}</option> }
        </select>
      </label>
      <label><input type="checkbox" checked={edit @page_goes_first}/>"The page goes first"</label>
      <label>
        "Bridge number"
        <input inputmode="numeric" aria-invalid={@number is none} value={edit @number}/>
        if @number is none {
          <small class="danger" role="alert">"Enter a whole number from 1 to 9999."</small>
        }
        <small>
          "The same water and number always give the same bridge, so a friend can try yours."
        </small>
      </label>
      <footer>
        <button type="button" on.click={on.close()}>"Cancel"</button>
        <button class="primary" disabled={@number is none}>"Set out"</button>
      </footer>
    </form>
  </dialog.Dialog>
}
