// What's under the pointer has to agree with what's drawn there.
import ./bridge { Span }
import ./scenery { shoreline }
import ./story { Setup, Story }

fn is_inside(corners: [Point], point: Point) -> Bool {
  var crossings = 0
  for i, a in corners {
    b = corners[(i + 1) % corners.size]
    if (a.y > point.y) == (b.y > point.y) { continue }
    if point.x < a.x + (b.x - a.x) * (point.y - a.y) / (b.y - a.y) { crossings += 1 }
  }

  crossings % 2 == 1
}

test "a bank is its snow and the water's edge beside it, and nothing in the sky is a place" {
  stage = Stage(each(Span.all), each(true, false))
  game = Story(Setup { span: stage.span }, opener: :west).game()
  side = each(Side.all)
  snow = shoreline(stage, side)
  (shore, inland) = (stage.ashore(side.home, 0.0, 0.0), stage.ashore(side.home, 20.0, 0.0))
  for x in 0..stage.width().to_int_clamped(0, 2000) by 8 {
    for y in 0..stage.height().to_int_clamped(0, 2000) by 8 {
      point = Point(F64(x), F64(y))
      target = target_at(stage, game, point)
      is_bank_here = target == Target.place(side.home)
      if point.y < stage.horizon() { expect target is none }
      if is_inside(snow, point) { expect is_bank_here or target is some(:walker(_)) }
      if is_bank_here {
        expect is_inside(snow, point.plus(inland.x - shore.x, inland.y - shore.y))
      }
    }
  }
}
