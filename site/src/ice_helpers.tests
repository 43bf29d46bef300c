// Helpers that lay out small bridges by hand, for the tests of the rules.
import ./game { Game, Step }
import ./ice { Ice, Thickness }
import ./walkers { Walker }
import ./web { Place, Web, first_slab, place_count }

// The slabs are numbered from 2, after the banks. Each path links its places in order.
pub fn ice_of(slabs: [Thickness], paths: [List<Place>]) -> Ice {
  var web = Web()
  for path in paths {
    for i in 1..path.size { web.link(path[i - 1], path[i]) }
  }

  var thickness: [Thickness; place_count] = [0; place_count]
  for i, units in slabs { thickness[first_slab + i] = units }
  Ice { web: Frozen.of(web), thickness }
}

pub fn first_slabs(ice: Ice, count: Size) -> List<Int> {
  List.filled_by(count, i => Int(ice.thickness[first_slab + i]))
}

pub fn played(ice: Ice, steps: [(Walker, Place)]) -> Game {
  var game = Game(ice, opener: :west)
  for (walker, to) in steps {
    if not game.play(Step { walker, to }) { panic("a step was refused") }
  }

  game
}
