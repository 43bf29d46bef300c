// Draws the help that's laid over the ice: where the chosen walker can go, and what would follow.
import browser
import ./floes
import ./game { Game }
import ./outcome { Outcome }
import ./outlook { safest_route }
import ./pen { Pen, label, line, placed, polygon, rounded_box, stroke, trace_path }
import ./pills { Pill, pill_height }
import ./scenery { shoreline, side_color }
import ./spots { pointer_tip }
import ./stage { Point, Stage }
import ./walkers { Walker }
import ./web { is_bank, west_bank }

const warning_color = "#ff5d6c"

pub fn draw_route(pen: Pen, stage: Stage, game: Game, walker: Walker, time: F64) {
  route = safest_route(game, walker) else return
  pen.set_line_dash([0.1, 11.0])
  pen.line_dash_offset = -14.0 * time
  var from = game.place(walker)
  for to in route.places {
    line(pen, [stage.link_end(from, to), stage.link_end(to, from)], 6.0, "#d96a00")
    from = to
  }

  pen.set_line_dash(List<F64>())
}

// A step that would cost the person a walker gets a broken red ring.
pub fn draw_ring(pen: Pen, stage: Stage, choice: Outcome, is_aimed_at: Bool) {
  to = choice.step.to
  origin = if is_bank(to) { Point(0.0, 0.0) } else { stage.center(to) }
  placed(pen, origin, 1.0, () => {
    if is_bank(to) {
      trace_path(pen, shoreline(stage, if to == west_bank { :west } else { :east })[1..])
    } else {
      trace_path(pen, floes.outline(stage.slab(to), stage.radius() + 3.0))
      pen.close_path()
    }

    if choice.is_costly() { pen.set_line_dash([7.0, 9.0]) }
    stroke(
      pen,
      if is_aimed_at { 6.5 } else { 4.0 },
      if choice.is_costly() { warning_color } else { side_color(:west) },
    )
  })
}

pub fn draw_pointer(pen: Pen, stage: Stage, game: Game, walker: Walker, time: F64) {
  tip = pointer_tip(stage, game, walker).plus(0.0, 2.0 * (time * 4.0).sin())
  polygon(pen, [tip, tip.plus(-8.0, -10.0), tip.plus(8.0, -10.0), tip], "#ffe066")
  stroke(pen, 1.5, "#1b2540")
}

pub fn draw_pill(pen: Pen, pill: Pill) {
  color = if pill.tag is :stranded(_) { "#ffb3ba" } else { "#ffe066" }
  rounded_box(pen, pill.center, pill.width(), pill_height, 8.0, color)
  label(pen, pill.text, pill.center.plus(0.0, 0.5), if pill.is_sign() { 14 } else { 11 }, "#131b33")
}
