// How a step plays out on the screen: the walk, then any drift, and then any rescue.
import math { pi }
import ./outcome { Outcome }
import ./spots { spot }
import ./stage { Point, Stage }
import ./walkers { Walker }
import ./web { Place }

const walk_ends = 600ms
const drift_ends = 2200ms
const boat_arrives = 1200ms
const boat_lands = 3400ms
const rescue_ends = 3800ms

pub fn duration(outcome: Outcome) -> Duration {
  if not outcome.rescued.is_empty() { return rescue_ends }
  if outcome.drifted.is_empty() { walk_ends } else { drift_ends }
}

pub data Motion { outcome: Outcome, elapsed: Duration }

// Goes smoothly from 0 to 1 between two times.
fn Motion.share(self, from: Duration, to: Duration) -> F64 {
  share = (F64((@elapsed - from).ms()) / F64((to - from).ms())).clamp(0.0, 1.0)
  share * share * (3.0 - 2.0 * share)
}

pub fn Motion.walked(self) -> F64 { @share(0s, walk_ends) }

// How much of a slab that this step removed can still be seen.
pub fn Motion.opacity(self, slab: Place) -> F64 {
  if @outcome.drifted.has(slab) { return 1.0 - @share(boat_arrives, drift_ends) }
  if slab == @outcome.left() { 1.0 - @walked() } else { 0.0 }
}

// A slab that's adrift goes with the current, and one that has melted sinks.
pub fn Motion.shifted(self, slab: Place, point: Point) -> Point {
  if not @outcome.drifted.has(slab) { return point.plus(0.0, 12.0 * @walked()) }
  drifted = @share(walk_ends, drift_ends)
  point.plus(26.0 * drifted, 40.0 * drifted)
}

pub fn Motion.feet(self, stage: Stage, walker: Walker) -> Point {
  from = spot(stage, @outcome.before, walker)
  to = spot(stage, @outcome.after, walker)
  hop = if walker == @outcome.step.walker { -10.0 * (pi * @walked()).sin() } else { 0.0 }
  if not @outcome.rescued.has(walker) { return from.toward(to, @walked()).plus(0.0, hop) }
  from
    .toward(@boat(stage, walker), @walked())
    .toward(to, @share(boat_lands, rescue_ends))
    .plus(0.0, hop)
}

// A rider's boat follows a curve from the drifting slab to the shore at home.
pub fn Motion.boat(self, stage: Stage, rider: Walker) -> Point {
  slab = @outcome.stood(rider)
  berth = F64(rider.weight - 2)
  start = @shifted(slab, stage.center(slab).plus(18.0 * berth, 0.0))
  shore = stage.ashore(rider.side.home, -44.0, 64.0 * berth)
  bend = start.toward(shore, 0.5).plus(0.0, 50.0)
  sailed = @share(boat_arrives, boat_lands)
  start.toward(bend, sailed).toward(bend.toward(shore, sailed), sailed)
}

pub fn Motion.boat_opacity(self) -> F64 {
  if @outcome.rescued.is_empty() { return 0.0 }
  @share(walk_ends, boat_arrives) - @share(boat_lands, rescue_ends)
}
