// Draws the polar night round the bridge. `time` is in seconds.
import browser
import ./pen { Pen, line, oval, placed, polygon, rounded_box, scatter, trace_path }
import ./stage { Point, Stage }
import ./walkers { Side }

pub table side_color(side: Side) -> Str {
  :west => "#ff9d42"
  :east => "#b592ff"
}

pub fn draw_backdrop(pen: Pen, stage: Stage, time: F64) {
  if not stage.is_upright {
    draw_sky(pen, stage, time)
    draw_aurora(pen, stage, time)
    draw_mountains(pen, stage)
  }

  draw_sea(pen, stage, time)
}

fn shade(pen: Pen, top: F64, bottom: F64, colors: [Str]) {
  gradient = pen.create_linear_gradient(0, top, 0, bottom)
  for i, color in colors {
    gradient.add_color_stop(F64(i) / F64(colors.size - 1), color)
  }

  pen.fill_style = gradient
}

fn draw_sky(pen: Pen, stage: Stage, time: F64) {
  shade(pen, 0.0, stage.horizon(), ["#060d22", "#0d2244", "#25567a"])
  pen.fill_rect(0, 0, stage.width(), stage.horizon() + 1.0)
  for star in 0..70 {
    size = 0.5 + 0.7 * scatter(star + 300) + 0.25 * (time * 1.5 + F64(star)).sin()
    oval(
      pen,
      Point(scatter(star) * stage.width(), scatter(star + 100) * 100.0),
      size,
      size,
      "#dcecff",
    )
  }
}

fn draw_aurora(pen: Pen, stage: Stage, time: F64) {
  shade(pen, -72.0, 8.0, ["#9a6bff00", "#7d8cff30", "#45e0c060", "#6dffbeb0", "#6dffbe00"])
  for ray in -2..=202 {
    x = F64(ray) * stage.width() / 200.0
    y = 76.0 + 15.0 * (x / 130.0 + time * 0.25).sin() + 7.0 * (x / 47.0 - time * 0.4).sin()
    glow = 0.26 + 0.16 * (x / 170.0 - time * 0.3 - 2.0).sin() + 0.06 * (x / 9.0 + time).sin()
    placed(pen, Point(x, y), glow, () => pen.fill_rect(-9, -72, 18, 80))
  }
}

fn draw_mountains(pen: Pen, stage: Stage) {
  for i in 0..17 {
    foot = Point(F64(i * 7 % 17) * 75.0, stage.horizon() + 1.0)
    height = 14.0 + 20.0 * scatter(i + 40) + (foot.x - stage.width() / 2.0).abs() / 15.0
    peak = foot.plus(0.0, -height)
    polygon(pen, [foot.plus(-1.9 * height, 0.0), peak, foot.plus(1.9 * height, 0.0)], "#16304f")
    ridge = peak.plus(-0.25 * height, 0.5 * height)
    polygon(
      pen,
      [foot.plus(-1.9 * height, 0.0), peak, ridge, foot.plus(0.2 * height, 0.0)],
      "#35597f",
    )
  }
}

fn draw_sea(pen: Pen, stage: Stage, time: F64) {
  depth = stage.height() - stage.horizon()
  shade(pen, stage.horizon(), stage.height(), ["#124459", "#0a2843", "#06172d"])
  pen.fill_rect(0, stage.horizon(), stage.width(), depth)
  for wave in 0..70 {
    swell = (time * 0.7 + F64(wave)).sin()
    nearness = scatter(wave + 700)
    start =
      Point(scatter(wave + 500) * stage.width() + 7.0 * swell, stage.horizon() + nearness * depth)
    line(
      pen,
      [start, start.plus(14.0 + 26.0 * nearness, 0.0)],
      1.5,
      "rgb(130 220 235 / {0.09 + 0.07 * swell})",
    )
  }
}

pub fn shoreline(stage: Stage, side: Side) -> List<Point> {
  (far, near) = if stage.is_upright { (-300.0, 300.0) } else { (-229.0, 260.0) }
  var points: List<Point> = [stage.ashore(side.home, 150.0, far)]
  for i in 0..=16 {
    inland = 14.0 * scatter(i + 20 * side.home + 3) - 8.0
    points.push(stage.ashore(side.home, inland, far + (near - far) * F64(i) / 16.0))
  }

  points.push(stage.ashore(side.home, 150.0, near))
  points
}

pub fn draw_bank(pen: Pen, stage: Stage, side: Side, time: F64) {
  shore = shoreline(stage, side)
  seaward = if side == :west { 7.0 } else { -7.0 }
  placed(pen, Point(seaward, 12.0), 1.0, () => polygon(pen, shore, "#4f93ba"))
  shade(pen, stage.horizon() - 200.0, stage.height(), ["#7fa3c8", "#cfe3f3", "#eef7fd"])
  trace_path(pen, shore)
  pen.fill()
  for drift in 0..12 {
    at = stage.ashore(side.home, 40.0 + 70.0 * scatter(drift + 60), F64(drift) * 36.0 - 170.0)
    oval(pen, at, 14.0 + 12.0 * scatter(drift), 2.5, "#7fa3c830")
  }

  camp = if stage.is_upright {
    stage.ashore(side.home, 36.0, -228.0).plus(0.0, 28.0)
  } else {
    stage.ashore(side.home, 66.0, -190.0)
  }

  placed(pen, camp, 1.0, () => draw_camp(pen, side_color(side), time))
}

fn draw_camp(pen: Pen, color: Str, time: F64) {
  oval(pen, Point(0.0, 4.0), 40.0, 10.0, "#ffd98a50")
  rounded_box(pen, Point(0.0, -12.0), 44.0, 26.0, 2.0, "#3d3045")
  polygon(pen, [Point(-29.0, -22.0), Point(0.0, -44.0), Point(29.0, -22.0)], "#5b7ba6")
  rounded_box(pen, Point(-9.0, -12.0), 10.0, 9.0, 1.0, "#ffd98a")
  rounded_box(pen, Point(10.0, -8.0), 10.0, 17.0, 1.0, color)
  line(pen, [Point(0.0, -43.0), Point(0.0, -62.0)], 2.0, "#cfe3f3")
  polygon(
    pen,
    [Point(1.0, -63.0), Point(20.0, -57.0 + 2.0 * (time * 3.0).sin()), Point(1.0, -51.0)],
    color,
  )
}

pub fn draw_snowfall(pen: Pen, stage: Stage, time: F64) {
  for flake in 0..45 {
    size = 0.7 + 1.1 * scatter(flake + 900)
    fallen = scatter(flake + 1000) + time * size * 0.02
    x = scatter(flake + 1100) * stage.width() + 14.0 * (time * 0.5 + F64(flake)).sin()
    oval(pen, Point(x, (fallen - fallen.floor()) * stage.height()), size, size, "#ffffff70")
  }
}
