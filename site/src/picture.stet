// Puts a frame together, from the back to the front.
import browser
import ./figures
import ./floes
import ./marks
import ./outcome { Outcome }
import ./spots { spot }
import ./game { Game }
import ./pen { Pen, placed }
import ./scenery
import ./stage { Stage }
import ./walkers { Side, Walker }

pub data Scene { stage: Stage, game: Game, choices: List<Outcome>, preview: Outcome? }

pub fn draw(pen: Pen, scene: Scene, time: F64) {
  pen.line_cap = :round
  pen.line_join = :round
  scenery.draw_backdrop(pen, scene.stage, time)
  scenery.draw_snowfall(pen, scene.stage, time)
  draw_edges(pen, scene, time)
  draw_necks(pen, scene)
  for side in Side.all { scenery.draw_bank(pen, scene.stage, side, time) }
  draw_plan(pen, scene, time)
  draw_surfaces(pen, scene)
  for choice in scene.choices {
    marks.draw_ring(pen, scene.stage, choice, choice.step == scene.preview?.step)
  }

  draw_walkers(pen, scene, time)
  draw_tags(pen, scene, time)
}

// The chosen walker's safest route, from where it is or from the step that's being considered.
fn draw_plan(pen: Pen, scene: Scene, time: F64) {
  choice = scene.choices.first() else return
  marks.draw_route(pen, scene.stage, scene.preview?.after else scene.game, choice.step.walker, time)
}

fn draw_tags(pen: Pen, scene: Scene, time: F64) {
  marks.draw_stranded(pen, scene.stage, scene.game)
  if scene.choices.first() is some(choice) {
    marks.draw_pointer(pen, scene.stage, scene.game, choice.step.walker, time)
  }

  if scene.preview is some(outcome) { marks.draw_forecast(pen, scene.stage, outcome) }
}

fn draw_walkers(pen: Pen, scene: Scene, time: F64) {
  for walker in Walker.all {
    placed(pen, spot(scene.stage, scene.game, walker), 1.0, () => {
      figures.draw_walker(pen, walker, scene.game.status(walker), 0.0, time)
    })
  }
}

fn draw_edges(pen: Pen, scene: Scene, time: F64) {
  radius = scene.stage.radius()
  for slab in scene.stage.slabs {
    thickness = scene.game.ice.thickness[slab.place]
    placed(pen, scene.stage.center(slab.place), 1.0, () => {
      if thickness == 0 {
        floes.draw_slush(pen, slab, radius, time)
      } else {
        floes.draw_edge(pen, slab, radius, thickness)
      }
    })
  }
}

fn draw_necks(pen: Pen, scene: Scene) {
  solid = scene.game.ice.solid()
  for a, neighbors in scene.game.ice.web.neighbors {
    for b in neighbors {
      if a < b and solid[a] and solid[b] {
        floes.draw_neck(pen, scene.stage.link_end(a, b), scene.stage.link_end(b, a), a * 32 + b)
      }
    }
  }
}

fn draw_surfaces(pen: Pen, scene: Scene) {
  radius = scene.stage.radius()
  for slab in scene.stage.slabs {
    thickness = scene.game.ice.thickness[slab.place]
    if thickness == 0 { continue }
    placed(pen, scene.stage.center(slab.place), 1.0, () => {
      floes.draw_surface(pen, slab, radius, thickness)
      floes.draw_numbers(pen, slab, radius, thickness, scene.game.spare(slab.place))
    })
  }
}
