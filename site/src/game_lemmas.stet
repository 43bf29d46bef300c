// The lemmas behind the claims of `Game.play`.
part of game

// The links are the same, and no slab is thicker than it was or has more to spare.
spec fn Game.is_worn_from(self, before: Game) -> Bool {
  identical(@ice.web, before.ice.web) and every slab in first_slab..place_count {
    @ice.thickness[slab] <= before.ice.thickness[slab] and @spare(slab) <= before.spare(slab)
  }
}

proof fn no_route_opens(before: Game, after: Game, walker: Walker) {
  require after.is_worn_from(before) and after.place(walker) == before.place(walker)
  claim if after.has_route(walker) { before.has_route(walker) }
}

proof fn a_step_uses_fuel(before: Game, after: Game, step: Step) {
  spec left = before.place(step.walker)
  spec thins = not is_bank(left) and after.ice.thickness[left] < before.ice.thickness[left]
  spec loads = not is_bank(step.to) and after.spare(step.to) < before.spare(step.to)
  spec delivers = after.is_delivered(step.walker) and not before.is_delivered(step.walker)

  require after.is_worn_from(before) and (thins or loads or delivers)
  require every walker: Walker {
    after.is_delivered(walker) or not before.is_delivered(walker)
  }

  claim after.fuel() < before.fuel()

  fuel_falls(before, after, left, place_count)
  fuel_falls(before, after, step.to, place_count)
}

// When no slab gains fuel, the total falls by at least what any one of them loses.
proof fn fuel_falls(before: Game, after: Game, used: Place, end: Int) {
  require first_slab <= end <= place_count
  require every slab in first_slab..place_count { after.fuel_in(slab) <= before.fuel_in(slab) }

  spec lost = if first_slab <= used < end { before.fuel_in(used) - after.fuel_in(used) } else { 0 }
  claim after.fuel_below(end) + lost <= before.fuel_below(end)

  decreases end

  if end > first_slab { fuel_falls(before, after, used, end - 1) }
}
