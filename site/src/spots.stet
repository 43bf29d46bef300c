// Where each walker stands in the picture, where each slab's name goes, and what's under the
// pointer.
import ./captions { has_riders }
import ./game { Game }
import ./stage { Point, Stage, slant }
import ./walkers { Side, Walker }
import ./web { Place, is_bank }

pub type Target = walker(Walker) | place(Place)

// Heavier walkers are drawn larger.
pub fn stature(walker: Walker) -> F64 { 0.8 + 0.13 * F64(walker.weight) }

// Those who share a slab stand side by side.
pub fn spot(stage: Stage, game: Game, walker: Walker) -> Point {
  place = game.place(walker)
  if is_bank(place) { return bank_spot(stage, place, walker) }
  riders = Walker.all.filter(other => game.place(other) == place)
  position = F64(riders.count(other => Int(other) < Int(walker))) - F64(riders.size - 1) / 2.0
  stage.center(place).plus(position * min(38.0, 96.0 / F64(riders.size)), -1.0)
}

// The pointer hangs over the chosen walker's head.
pub fn pointer_tip(stage: Stage, game: Game, walker: Walker) -> Point {
  spot(stage, game, walker).plus(0.0, -50.0 * stature(walker))
}

pub const plate_width = 26.0
pub const plate_height = 15.0

// Riders stand where a slab's name would be, so it moves to a plate at the rim. That's on whichever
// side the walkers of other slabs can't reach.
pub fn name_spot(stage: Stage, game: Game, slab: Place) -> Point {
  center = stage.center(slab)
  if not has_riders(game, slab) { return center.plus(0.0, -15.0) }
  if stage.is_upright { center.plus(0.0, 28.0) } else { center.plus(-38.0, 15.0) }
}

// Each walker has a spot of its own on both banks. Arrivals stand between those who live there,
// clear of their tags.
fn bank_spot(stage: Stage, bank: Place, walker: Walker) -> Point {
  arrived = if bank == walker.side.goal { 1.0 } else { 0.0 }
  rank = 2.0 * F64(walker.weight - 1) + arrived
  if stage.is_upright {
    return stage.ashore(bank, 38.0, -140.0 + 68.0 * rank).plus(0.0, 24.0)
  }

  stage.ashore(bank, 44.0 + 52.0 * arrived, -100.0 + 62.0 * rank)
}

// Only the person's own walkers can be picked, so a press on any other reaches the slab beneath.
pub fn target_at(stage: Stage, game: Game, point: Point) -> Target? {
  for walker in Side.west.party() {
    size = stature(walker)
    chest = spot(stage, game, walker).plus(0.0, -24.0 * size)
    if not game.is_delivered(walker) and is_within(point, chest, 20.0 * size, 25.0 * size) {
      return :walker(walker)
    }
  }

  reach = stage.radius() + 10.0
  for slab in stage.slabs {
    if is_within(point, stage.center(slab.place).plus(0.0, 6.0), reach, reach * slant + 6.0) {
      return :place(slab.place)
    }
  }

  :place(try stage.bank_at(point))
}

fn is_within(point: Point, center: Point, radius_x: F64, radius_y: F64) -> Bool {
  ((point.x - center.x) / radius_x).hypot((point.y - center.y) / radius_y) <= 1.0
}
