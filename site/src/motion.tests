import ./game { Step }
import ./ice_helpers { ice_of, played }
import ./outcome { outcome_of }

fn is_near(a: Point, b: Point) -> Bool { (a.x - b.x).hypot(a.y - b.y) < 0.001 }

test "a step's motion starts from the game before it, and ends at the game after it" (
  walker: Walker,
) {
  stage = Stage(:narrows, each(false, true))
  game = played(ice_of([2, 5, 9], [[0, 2, 3], [0, 4, 1]]), [(:west_porter, 2), (:east_scout, 4)])
  outcome = outcome_of(game, Step { walker: :west_porter, to: each(0, 3) }) else panic("refused")
  first = Motion { outcome, elapsed: 0s }
  last = Motion { outcome, elapsed: duration(outcome) }
  expect is_near(first.feet(stage, walker), spot(stage, outcome.before, walker))
  expect is_near(last.feet(stage, walker), spot(stage, outcome.after, walker))
  expect (first.opacity(2), first.opacity(3), first.boat_opacity()) == (1.0, 1.0, 0.0)
  expect (last.opacity(2), last.opacity(3), last.boat_opacity()) == (0.0, 0.0, 0.0)
}
