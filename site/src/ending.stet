// The card that's laid over the picture once nobody can move.
import ./session
import ./story { Setup }
import ./words

pub view Ending() {
  <section class="ending" aria-label="Result">
    <h2>{words.verdict(session.game)}</h2>
    <div class="choices">
      <button class="small" on.click={session.begin(session.setup)}>"Try this bridge again"</button>
      <button
        class="primary small"
        on.click={session.begin(Setup { ..session.setup, number: session.random_number() })}
      >
        "Another bridge"
      </button>
    </div>
  </section>
}
