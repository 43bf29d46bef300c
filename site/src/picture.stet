// Puts a frame together, from the back to the front.
import browser
import ./floes
import ./game { Game }
import ./pen { Pen, placed }
import ./scenery
import ./stage { Stage }
import ./walkers { Side }

pub data Scene { stage: Stage, game: Game }

pub fn draw(pen: Pen, scene: Scene, time: F64) {
  pen.line_cap = :round
  pen.line_join = :round
  scenery.draw_backdrop(pen, scene.stage, time)
  scenery.draw_snowfall(pen, scene.stage, time)
  draw_edges(pen, scene, time)
  draw_necks(pen, scene)
  for side in Side.all { scenery.draw_bank(pen, scene.stage, side, time) }
  draw_surfaces(pen, scene)
}

fn draw_edges(pen: Pen, scene: Scene, time: F64) {
  radius = scene.stage.radius()
  for slab in scene.stage.slabs {
    thickness = scene.game.ice.thickness[slab.place]
    placed(pen, scene.stage.center(slab.place), 1.0, () => {
      if thickness == 0 {
        floes.draw_slush(pen, slab, radius, time)
      } else {
        floes.draw_edge(pen, slab, radius, thickness)
      }
    })
  }
}

fn draw_necks(pen: Pen, scene: Scene) {
  solid = scene.game.ice.solid()
  for a, neighbors in scene.game.ice.web.neighbors {
    for b in neighbors {
      if a < b and solid[a] and solid[b] {
        floes.draw_neck(pen, scene.stage.link_end(a, b), scene.stage.link_end(b, a), a * 32 + b)
      }
    }
  }
}

fn draw_surfaces(pen: Pen, scene: Scene) {
  radius = scene.stage.radius()
  for slab in scene.stage.slabs {
    thickness = scene.game.ice.thickness[slab.place]
    if thickness == 0 { continue }
    placed(pen, scene.stage.center(slab.place), 1.0, () => {
      floes.draw_surface(pen, slab, radius, thickness)
      floes.draw_numbers(pen, slab, radius, thickness, scene.game.spare(slab.place))
    })
  }
}
