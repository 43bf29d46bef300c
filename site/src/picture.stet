// Puts a frame together, from the back to the front.
import browser
import ./figures
import ./floes
import ./motion { Motion }
import ./marks
import ./game { Game }
import ./pen { Pen, placed }
import ./pills
import ./scene { Scene }
import ./scenery
import ./stage { Point, Stage }
import ./web { is_bank, place_count }
import ./walkers { Side, Walker }

pub fn draw(pen: Pen, scene: Scene, time: F64) {
  pen.line_cap = :round
  pen.line_join = :round
  scenery.draw_backdrop(pen, scene.stage, time)
  scenery.draw_snowfall(pen, scene.stage, time)
  draw_edges(pen, scene, time)
  if scene.motion is some(motion) { draw_departing(pen, scene.stage, motion) }
  draw_necks(pen, scene.stage, scene.game)
  for side in Side.all { scenery.draw_bank(pen, scene.stage, side, time) }
  draw_plan(pen, scene, time)
  draw_surfaces(pen, scene)
  for choice in scene.choices {
    marks.draw_ring(pen, scene.stage, choice, choice.step == scene.preview?.step)
  }

  draw_names(pen, scene)
  if scene.motion is some(motion) { draw_melting(pen, scene.stage, motion) }
  draw_walkers(pen, scene, time)
  draw_tags(pen, scene, time)
}

// The chosen walker's safest route, from where it is or from the step that's being considered.
fn draw_plan(pen: Pen, scene: Scene, time: F64) {
  choice = scene.choices.first() else return
  marks.draw_route(pen, scene.stage, scene.preview?.after else scene.game, choice.step.walker, time)
}

fn draw_tags(pen: Pen, scene: Scene, time: F64) {
  if scene.choices.first() is some(choice) {
    marks.draw_pointer(pen, scene.stage, scene.game, choice.step.walker, time)
  }

  for pill in pills.lay_out(scene) { marks.draw_pill(pen, pill) }
}

fn draw_walkers(pen: Pen, scene: Scene, time: F64) {
  for walker in Walker.all {
    stride = if scene.motion is some(motion) and motion.outcome.step.walker == walker {
      2.0 * motion.walked()
    } else {
      0.0
    }

    placed(
      pen,
      scene.feet(walker),
      1.0,
      () => figures.draw_walker(pen, walker, scene.game.status(walker), stride, time),
    )
    if scene.motion is some(motion) and scene.is_afloat(walker) {
      placed(
        pen,
        motion.boat(scene.stage, walker),
        motion.boat_opacity(),
        () => figures.draw_boat(pen, time),
      )
    }
  }
}

// Draws the necks and the slabs that a step has removed, as they fade.
fn draw_departing(pen: Pen, stage: Stage, motion: Motion) {
  (before, after) = (motion.outcome.before, motion.outcome.after)
  placed(pen, Point(0.0, 0.0), 1.0 - motion.walked(), () => draw_necks(pen, stage, before))
  for slab in stage.slabs {
    thickness = before.ice.thickness[slab.place]
    if thickness == 0 or after.ice.thickness[slab.place] > 0 { continue }
    placed(
      pen,
      motion.shifted(slab.place, stage.center(slab.place)),
      motion.opacity(slab.place),
      () => {
        floes.draw_edge(pen, slab, stage.radius(), thickness)
        floes.draw_surface(pen, slab, stage.radius(), thickness)
      },
    )
  }
}

fn draw_melting(pen: Pen, stage: Stage, motion: Motion) {
  left = motion.outcome.left()
  if is_bank(left) { return }
  placed(pen, stage.center(left), 5.0 * (1.0 - motion.walked()), () => {
    floes.draw_melting(
      pen,
      stage.slab(left),
      stage.radius(),
      motion.outcome.step.walker.weight,
      motion.walked(),
    )
  })
}

fn draw_edges(pen: Pen, scene: Scene, time: F64) {
  radius = scene.stage.radius()
  for slab in scene.stage.slabs {
    thickness = scene.game.ice.thickness[slab.place]
    placed(pen, scene.stage.center(slab.place), 1.0, () => {
      if thickness == 0 {
        floes.draw_slush(pen, slab, radius, time)
      } else {
        floes.draw_edge(pen, slab, radius, thickness)
      }
    })
  }
}

fn draw_necks(pen: Pen, stage: Stage, game: Game) {
  solid = game.ice.solid()
  for a, neighbors in game.ice.web.neighbors {
    for b in neighbors {
      if a < b and solid[a] and solid[b] {
        floes.draw_neck(pen, stage.link_end(a, b), stage.link_end(b, a), a * place_count + b)
      }
    }
  }
}

fn draw_surfaces(pen: Pen, scene: Scene) {
  radius = scene.stage.radius()
  for slab in scene.stage.slabs {
    thickness = scene.game.ice.thickness[slab.place]
    if thickness == 0 { continue }
    center = scene.stage.center(slab.place)
    placed(pen, center, 1.0, () => floes.draw_surface(pen, slab, radius, thickness))
    floes.draw_numbers(pen, slab, center, radius, scene.game)
  }
}

fn draw_names(pen: Pen, scene: Scene) {
  for slab in scene.stage.slabs {
    if scene.game.ice.thickness[slab.place] > 0 {
      floes.draw_name(pen, slab, scene.stage, scene.game)
    }
  }
}
