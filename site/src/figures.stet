// Draws a walker with its feet at the origin, or the boat that it stands in.
import browser
import math { tau }
import ./game { Status }
import ./pen { Pen, label, line, oval, polygon, rounded_box, stroke }
import ./scenery { side_color }
import ./spots { stature }
import ./stage { Point }
import ./walkers { Walker }

// `stride` counts paces, so it's a whole number when the walker is standing still.
pub fn draw_walker(pen: Pen, walker: Walker, status: Status, stride: F64, time: F64) {
  facing = if walker.side == :west { 1.0 } else { -1.0 }
  girth = 16.0 + 3.0 * F64(walker.weight)
  coat = if status == :stranded { "#93a1b5" } else { side_color(walker.side) }

  pen.scale(stature(walker), stature(walker))
  oval(pen, Point(0.0, 0.0), girth * 0.6, 3.5, "#0c2f4d40")
  swing = 5.0 * (stride * tau).sin()
  line(pen, [Point(-4.0, -10.0), Point(-4.0 + swing, -2.0)], 5.5, "#1b2540")
  line(pen, [Point(4.0, -10.0), Point(4.0 - swing, -2.0)], 5.5, "#1b2540")

  pen.translate(0, 0.6 * (time * 2.0 + F64(Int(walker))).sin())
  for pack in 1..walker.weight {
    rounded_box(
      pen,
      Point(-facing * girth * 0.55, -9.0 - 12.0 * F64(pack)),
      13.0,
      12.0,
      3.0,
      "#8a5f3d",
    )
    stroke(pen, 1.0, "#1b2540")
  }

  draw_arm(pen, Point(facing * girth * 0.4, -25.0), status, coat, time)
  rounded_box(pen, Point(0.0, -19.0), girth, 23.0, 8.0, coat)
  stroke(pen, 1.0, "#1b2540")
  label(pen, "{walker.weight}", Point(0.0, -16.5), 14, "#131b33")
  draw_head(pen, side_color(walker.side), facing)
}

// A walker who's across waves.
fn draw_arm(pen: Pen, shoulder: Point, status: Status, coat: Str, time: F64) {
  hand = if status == :delivered {
    shoulder.plus(shoulder.x + 2.5 * (time * 6.0).sin(), -12.0)
  } else {
    shoulder.plus(shoulder.x * 0.55, 10.0)
  }

  line(pen, [shoulder, hand], 5.0, coat)
  oval(pen, hand, 3.0, 3.0, "#1b2540")
}

fn draw_head(pen: Pen, hood: Str, facing: F64) {
  oval(pen, Point(0.0, -35.0), 10.0, 10.0, hood)
  stroke(pen, 1.0, "#1b2540")
  oval(pen, Point(facing * 2.0, -34.5), 7.5, 7.5, "#fff8ec")
  oval(pen, Point(facing * 2.5, -34.5), 5.0, 5.0, "#d9a07a")
  for eye in [1.0, 5.0] { oval(pen, Point(facing * eye, -35.0), 0.9, 1.1, "#131b33") }
}

pub fn draw_boat(pen: Pen, time: F64) {
  pen.rotate(0.05 * (time * 4.0).sin())
  oval(pen, Point(0.0, 13.0), 46.0, 6.0, "#d6f4ff60")
  line(pen, [Point(27.0, -8.0), Point(27.0, -34.0)], 2.5, "#eef7fd")
  oval(pen, Point(27.0, -36.0), 13.0, 13.0, "rgb(255 224 102 / {0.25 + 0.2 * (time * 9.0).sin()})")
  oval(pen, Point(27.0, -36.0), 4.0, 4.0, "#ffe066")
  polygon(
    pen,
    [Point(-42.0, -9.0), Point(42.0, -9.0), Point(30.0, 12.0), Point(-30.0, 12.0)],
    "#e23d4d",
  )
  line(pen, [Point(-42.0, -9.0), Point(42.0, -9.0)], 4.0, "#fff8ec")
  line(pen, [Point(-5.0, 2.5), Point(5.0, 2.5)], 3.0, "#fff8ec")
  line(pen, [Point(0.0, -2.5), Point(0.0, 7.5)], 3.0, "#fff8ec")
}
