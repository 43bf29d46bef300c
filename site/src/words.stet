// The sentences that the page says. The person leads the west, and the page leads the east.
import ./bridge { Span }
import ./contest { Contest }
import ./game { Game, Step }
import ./outcome { Outcome }
import ./outlook { safest_route }
import ./walkers { Side, Walker }
import ./web { Place, east_bank, first_slab, is_bank, west_bank }

pub fn place_name(span: Span, place: Place) -> Text {
  if place == west_bank { return "the west bank" }
  if place == east_bank { return "the east bank" }
  span.slabs()[place - first_slab].name()
}

fn whose(side: Side) -> Str {
  if side == :west { "Your" } else { "The page's" }
}

fn who(walker: Walker) -> Text { "{whose(walker.side)} {walker.title}" }

pub fn whereabouts(span: Span, game: Game, walker: Walker) -> Text {
  place = game.place(walker)
  match game.status(walker) {
    :delivered => "across"
    :stranded => "stranded"
    :walking => if is_bank(place) { "at home" } else { "on {place_name(span, place)}" }
  }
}

// This is in the present tense, which suits both a preview and the log.
pub fn describe(span: Span, outcome: Outcome) -> Text {
  var sentences: List<Text> = [describe_step(span, outcome.step)]
  if outcome.remains() is some(units) {
    left = place_name(span, outcome.left())
    sentences.push(if units == 0 { "{left} melts away." } else { "{left} thins to {units}." })
  }

  if not outcome.drifted.is_empty() {
    names = outcome.drifted.map(slab => place_name(span, slab))
    sentences.push("{listed(names)} {if names.size == 1 { "drifts" } else { "drift" }} off.")
  }

  diverted = outcome.step.walker.side.other().party().filter(walker => is_diverted(outcome, walker))
  sentences.append(say_of(outcome.rescued, "goes home by boat", "go home by boat"))
  sentences.append(say_of(outcome.stranded, "is stranded", "are stranded"))
  sentences.append(say_of(diverted, "must find another way", "must find other ways"))
  sentences.join(" ")
}

// A sentence for each side that has any of these walkers.
fn say_of(walkers: [Walker], of_one: Str, of_several: Str) -> List<Text> {
  var sentences = List<Text>()
  for side in Side.all {
    titles = walkers.filter(walker => walker.side == side).map(walker => "{walker.title}")
    if titles.is_empty() { continue }
    sentences.push(
      "{whose(side)} {listed(titles)} {if titles.size == 1 { of_one } else { of_several }}."
    )
  }

  sentences
}

fn describe_step(span: Span, step: Step) -> Text {
  walker = step.walker
  if step.to == walker.side.goal {
    return "{who(walker)} gets across, and delivers {walker.weight}."
  }

  "{who(walker)} steps to {place_name(span, step.to)}."
}

// Whether the step spoiled the walker's safest route, but left it another.
fn is_diverted(outcome: Outcome, walker: Walker) -> Bool {
  route = safest_route(outcome.before, walker) else return false
  outcome.after.status(walker) == :walking
    and route.places.any(place => not outcome.after.bears(place, walker.weight))
}

fn listed(names: [Text]) -> Text {
  if names.size == 1 { return names[0] }
  "{names[..names.size - 1].join(", ")} and {names[names.size - 1]}"
}

// Why a walker who's free to move can't take this step.
pub fn refusal(span: Span, game: Game, step: Step) -> Text {
  (walker, name) = (step.walker, place_name(span, step.to))
  if step.to == game.place(walker) { return "{who(walker)} is already on {name}." }
  if not game.ice.solid()[step.to] { return "{name} is open water now." }
  if not game.ice.web.joins(game.place(walker), step.to) {
    return "{who(walker)} can't reach {name} in one step."
  }

  "{name} has {game.spare(step.to)} to spare, and your {walker.title} weighs {walker.weight}."
}

// Why a walker can't be chosen.
pub fn why_idle(game: Game, walker: Walker) -> Text {
  if game.is_delivered(walker) { return "{who(walker)} is already across." }
  "{who(walker)} is stranded: no route to the far bank can bear {walker.weight}."
}

pub fn verdict(game: Game) -> Text {
  (yours, theirs) = (game.score(:west), game.score(:east))
  match game.leader() {
    some(:west) => "You win, {yours} to {theirs}"
    some(:east) => "The page wins, {theirs} to {yours}"
    none => "A tie, {yours} all"
  }
}

pub fn standing(contest: Contest) -> Text {
  leg = if contest.return_leg is none { 1 } else { 2 }
  practice = if contest.is_practice { " · Practice" } else { "" }
  "Leg {leg} of 2 · You {contest.total(:west)}, the page {contest.total(:east)}{practice}"
}

pub fn first_leg_score(game: Game) -> Text {
  "First leg: you {game.score(:west)}, the page {game.score(:east)}"
}

pub fn match_verdict(contest: Contest) -> Text {
  (yours, theirs) = (contest.total(:west), contest.total(:east))
  match contest.leader() {
    some(:west) => "You win the match, {yours} to {theirs}"
    some(:east) => "The page wins the match, {theirs} to {yours}"
    none => "The match is a tie, {yours} all"
  }
}

pub fn leg_scores(first: Game, second: Game) -> Text {
  scores = [first, second].map(leg => "{leg.score(:west)} to {leg.score(:east)}")
  "For you, the legs went {listed(scores)}."
}

// The thickness of each slab that's left, for someone who can't see the canvas.
pub fn survey(span: Span, game: Game) -> Text {
  left = span.slabs().filter(slab => game.ice.thickness[slab.place] > 0)
  left.map(slab => "{slab.name()} is {game.ice.thickness[slab.place]} thick.").join(" ")
}
