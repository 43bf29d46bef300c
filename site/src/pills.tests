import random
import ./bridge { BridgeNumber, Span, build }
import ./game { Game }
import ./motion { Motion }
import ./outcome { outcome_of }
import ./spots { name_spot, plate_height, plate_width, pointer_tip, stature }
import ./stage { Stage }

data Patch { center: Point, width: F64, height: F64 }

fn Patch.overlaps(self, other: Patch) -> Bool {
  2.0 * (@center.x - other.center.x).abs() < @width + other.width
    and 2.0 * (@center.y - other.center.y).abs() < @height + other.height
}

// The middle of the chosen walker's pointer, and the ink of each slab's numerals.
fn kept_clear(scene: Scene, chosen: Walker) -> List<Patch> {
  tip = pointer_tip(scene.stage, scene.game, chosen)
  var patches: List<Patch> = [Patch { center: tip.plus(0.0, -5.0), width: 16.0, height: 8.0 }]
  for slab in scene.stage.slabs {
    center = scene.stage.center(slab.place)
    patches.push(
      if captions.has_riders(scene.game, slab.place) {
        Patch { center: center.plus(0.0, 0.27 * scene.stage.radius()), width: 44.0, height: 14.0 }
      } else {
        Patch { center: center.plus(0.0, 5.0), width: 20.0, height: 22.0 }
      }
    )
  }

  patches
}

// A walker's whole figure, from its shadow to its hood, with a pack on either side.
fn figure(scene: Scene, walker: Walker) -> Patch {
  size = stature(walker)
  Patch {
    center: scene.feet(walker).plus(0.0, -21.0 * size),
    width: 41.0 * size,
    height: 50.0 * size,
  }
}

fn expect_readable(scene: Scene, chosen: Walker) {
  figures = Walker.all.map(walker => figure(scene, walker))
  for patch in figures {
    expect patch.width <= 2.0 * min(patch.center.x, scene.stage.width() - patch.center.x)
    expect patch.height <= 2.0 * min(patch.center.y, scene.stage.height() - patch.center.y)
  }

  var taken = kept_clear(scene, chosen)
  for slab in scene.stage.slabs {
    center = name_spot(scene.stage, scene.game, slab.place)
    name = Patch { center, width: plate_width, height: plate_height }
    expect (taken + figures).filter(other => other.overlaps(name)) == []
    taken.push(name)
  }

  for pill in lay_out(scene) {
    patch = Patch { center: pill.center, width: pill.width(), height: pill_height }
    expect taken.filter(other => other.overlaps(patch)) == []
    taken.push(patch)
    expect (pill.tag, pill.text[..]) is (:stranded(_), "stranded" | "×")
      | (:will_strand(_), "will strand" | "!")
      | (:will_drift(_), "will drift")

    owner = owner_of(pill) else continue
    expect Walker.all.filter(walker => is_by(scene, patch, walker, owner)) == [owner]
  }
}

fn owner_of(pill: Pill) -> Walker? {
  if pill.tag is :stranded(walker) | :will_strand(walker) { walker } else { none }
}

// Whether the patch is over or under this walker, who's in the same place as the tag's owner.
fn is_by(scene: Scene, patch: Patch, walker: Walker, owner: Walker) -> Bool {
  scene.game.place(walker) == scene.game.place(owner) and patch.overlaps(Patch {
    center: scene.feet(walker).plus(0.0, -30.0),
    width: 16.0,
    height: 70.0,
  })
}

test "each tag is by just its own walker, and no tag or name clashes with anything" (
  span: Span,
  number: BridgeNumber,
  is_upright: Bool,
  seed: u16,
) {
  stage = Stage(span, is_upright)
  var game = Game(build(span, number), opener: :west), rng = random.new(seed)
  loop {
    choices = game.steps().filter_map(step => outcome_of(game, step))
    for choice in choices {
      expect_readable(
        Scene { stage, game, choices: [], preview: choice, motion: none },
        choice.step.walker,
      )
    }

    outcome = rng.choice(choices) else return
    game = outcome.after

    // A tag keeps with its walker while a step plays out, too.
    moving = Motion { outcome, elapsed: Duration.from_ms(rng.below(600)) }
    scene = Scene { stage, game, choices: [], preview: none, motion: moving }
    for pill in lay_out(scene) {
      owner = owner_of(pill) else continue
      expect is_by(scene, Patch { center: pill.center, width: 0.0, height: 0.0 }, owner, owner)
    }
  }
}
