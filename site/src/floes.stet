// Draws a slab about the origin, its numerals and name, and the necks of ice between slabs.
import browser
import math { tau }
import ./bridge { Slab }
import ./captions
import ./game { Game }
import ./pen { Pen, label, line, oval, placed, polygon, rounded_box, scatter, stroke }
import ./spots { name_spot, plate_height, plate_width }
import ./stage { Point, Stage, slant }

// A slab's edge shows one layer for each unit of its thickness.
const layer_height = 4.0

table surface_color(thickness: Int) -> Str {
  1    => "#6aa9c4"
  2    => "#8fc8de"
  3    => "#b4e0ef"
  4    => "#cdecf7"
  5    => "#e0f4fb"
  else => "#f4fcff"
}

pub fn outline(slab: Slab, radius: F64) -> List<Point> {
  List.filled_by(9, corner => {
    seed = slab.place * 31 + corner
    angle = (F64(corner) + 0.55 * scatter(seed)) * tau / 9.0
    reach = radius * (0.95 + 0.14 * scatter(seed + 13))
    Point(reach * angle.cos(), reach * angle.sin() * slant)
  })
}

pub fn draw_edge(pen: Pen, slab: Slab, radius: F64, thickness: Int) {
  corners = outline(slab, radius)
  oval(
    pen,
    Point(0.0, F64(thickness) * layer_height + 2.0),
    radius * 1.18,
    radius * slant * 1.18,
    "#6fd6f018",
  )
  for layer in reverse 1..=thickness {
    lightness = 62 - 4 * layer + 9 * (layer % 2)
    placed(
      pen,
      Point(0.0, F64(layer) * layer_height),
      1.0,
      () => polygon(pen, corners, "hsl(200 58% {lightness - 8}%)"),
    )
  }
}

pub fn draw_surface(pen: Pen, slab: Slab, radius: F64, thickness: Int) {
  corners = outline(slab, radius)
  polygon(pen, corners, surface_color(thickness))
  pen.close_path()
  stroke(pen, 1.5, "#ffffffa0")

  // Ice that the heaviest walker would use up is cracked, and more so as it thins.
  for crack in 0..max(0, 8 - 2 * thickness) {
    rim = corners[(crack * 4 + slab.place) % corners.size]
    bend = rim.toward(Point(0.0, 0.0), 0.25).plus(8.0 * scatter(crack + slab.place) - 4.0, 3.0)
    line(pen, [rim, bend, rim.toward(Point(0.0, 0.0), 0.5)], 1.2, "#1d567670")
  }
}

// Riders leave less room for the numerals.
pub fn draw_numbers(pen: Pen, slab: Slab, center: Point, radius: F64, game: Game) {
  numerals = captions.numerals(game, slab.place)
  if captions.has_riders(game, slab.place) {
    label(pen, numerals, center.plus(0.0, radius * 0.27), 18, "#0c2f4d")
  } else {
    label(pen, numerals, center.plus(0.0, 5.0), 26, "#0c2f4d")
  }
}

pub fn draw_name(pen: Pen, slab: Slab, stage: Stage, game: Game) {
  center = name_spot(stage, game, slab.place)
  if captions.has_riders(game, slab.place) {
    rounded_box(pen, center, plate_width, plate_height, 4.0, "#0c2f4d")
    label(pen, slab.name(), center, 14, "#f4fcff")
  } else {
    label(pen, slab.name(), center, if stage.is_upright { 14 } else { 11 }, "#0c2f4db0")
  }
}

pub fn draw_neck(pen: Pen, from: Point, to: Point, seed: Int) {
  length = (to.x - from.x).hypot(to.y - from.y)
  across = Point((from.y - to.y) / length, (to.x - from.x) / length)
  corners = List.filled_by(18, corner => {
    (share, side) = if corner < 9 {
      (F64(corner) / 8.0, 1.0)
    } else {
      (F64(17 - corner) / 8.0, -1.0)
    }

    width = side * (3.0 + 44.0 * (share - 0.5) * (share - 0.5) + 2.5 * scatter(seed + corner))
    from.toward(to, share).plus(across.x * width, across.y * width)
  })

  placed(pen, Point(0.0, 4.0), 1.0, () => polygon(pen, corners, "#2f7299"))
  polygon(pen, corners, "#a9d6e8")
}

// Crumbs of ice mark where a slab used to be.
pub fn draw_slush(pen: Pen, slab: Slab, radius: F64, time: F64) {
  for i, corner in outline(slab, radius) {
    crumb = corner.toward(Point(0.0, 0.0), 0.2 + 0.6 * scatter(slab.place + i))
    size = 2.0 + 4.0 * scatter(slab.place * 5 + i)
    oval(pen, crumb.plus(0.0, 1.5 * (time + F64(i)).sin()), size, size * slant, "#9fd6ea40")
  }
}

// Drops fly from a slab that's being left, and the units that it loses float up from it.
pub fn draw_melting(pen: Pen, slab: Slab, radius: F64, units: Int, share: F64) {
  lift = 90.0 * share * (1.0 - share)
  for drop in outline(slab, radius * (0.8 + 0.6 * share)) {
    oval(pen, drop.plus(0.0, -lift), 2.5, 3.5, "#bdf0ff")
  }

  label(pen, "−{units}", Point(0.0, -28.0 - 26.0 * share), 24, "#ffe066")
}
