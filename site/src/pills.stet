// Where each tag goes, and what's written on it.
import ./captions { Tag }
import ./scene { Scene }
import ./stage { Point }
import ./walkers { Walker }
import ./web { is_bank }

pub data Pill { tag: Tag, text: Text, center: Point }

pub const pill_height = 16.0

pub fn Pill.is_sign(self) -> Bool { @text.char_count() == 1 }

pub fn Pill.width(self) -> F64 {
  if @is_sign() { pill_height } else { 18.0 + 6.0 * F64(@text.size) }
}

pub fn lay_out(scene: Scene) -> List<Pill> {
  claim every tag: Tag {
    is_standing = tag is :stranded(walker)
      and scene.game.status(walker) == :stranded
      and not scene.is_afloat(walker)
    is_forecast = scene.preview is some(outcome) and captions.forecast_tags(outcome).has(tag)
    result.any(pill => pill.tag == tag) == (is_standing or is_forecast)
  }

  // Whatever the rule above says, nobody who still has a route is tagged as stranded.
  claim every pill in result {
    if pill.tag is :stranded(walker) { not scene.game.has_route(walker) }
  }

  afloat = Walker.all.filter(walker => scene.is_afloat(walker))
  var tags = captions.standing_tags(scene.game, afloat)
  if scene.preview is some(outcome) { tags.append(captions.forecast_tags(outcome)) }
  tags.map(tag => pill_of(scene, tag))
}

fn pill_of(scene: Scene, tag: Tag) -> Pill {
  // On the upright stage, a slab's tag leaves room for its name.
  drop = if scene.stage.is_upright { 45.0 } else { 36.0 }
  (text, center) = match tag {
    :stranded(walker) => at_feet(scene, walker, "stranded", "×")
    :will_strand(walker) => at_feet(scene, walker, "will strand", "!")
    :will_drift(slab) => ("will drift", scene.stage.center(slab).plus(0.0, drop))
  }

  Pill { tag, text, center }
}

// On a shared slab, words would reach under the next walker too, so there's just a sign.
fn at_feet(scene: Scene, walker: Walker, words: Str, sign: Str) -> (Str, Point) {
  place = scene.game.place(walker)
  has_room = is_bank(place) or Walker.all.count(other => scene.game.place(other) == place) == 1
  (if has_room { words } else { sign }, scene.feet(walker).plus(0.0, -3.0))
}
