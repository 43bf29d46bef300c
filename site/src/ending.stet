// The card that's shown once nobody can move.
import ./session
import ./story { Setup }
import ./words

pub view Ending() {
  contest = session.contest

  <section class="ending" class.decided={contest.is_decided()} aria-label="Result">
    if contest.is_between_legs() {
      <h2>{words.first_leg_score(session.game)}</h2>
      <div class="choices">
        <button class="primary small" on.click={session.begin_return_leg()}>
          "Play the return leg"
        </button>
      </div>
    } else if contest.is_decided() {
      <div>
        <h2>{words.match_verdict(contest)}</h2>
        <p>{words.leg_scores(contest.first_leg.game(), session.game)}</p>
        if session.receipt is some(receipt) { <p>{receipt.sentence}</p> }
      </div>
      <PlayAgain/>
    } else {
      <h2>{words.verdict(session.game)}</h2>
      <PlayAgain/>
    }
  </section>
}

view PlayAgain() {
  fn begin(setup: Setup) {
    session.begin(setup, session.contest.kind, session.contest.first_leg.opener)
  }

  <div class="choices">
    <button class="small" on.click={begin(session.setup)}>"Try this bridge again"</button>
    <button
      class="primary small"
      on.click={begin(Setup { ..session.setup, number: session.random_number() })}
    >
      "Another bridge"
    </button>
  </div>
}
