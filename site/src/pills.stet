// Where each tag goes, and what's written on it.
import ./captions { Tag }
import ./scene { Scene }
import ./spots { spot }
import ./stage { Point }
import ./walkers { Walker }
import ./web { is_bank }

pub data Pill { tag: Tag, text: Text, center: Point }

pub const pill_height = 16.0

pub fn Pill.width(self) -> F64 { 18.0 + 6.0 * F64(@text.size) }

pub fn lay_out(scene: Scene) -> List<Pill> {
  afloat = Walker.all.filter(walker => scene.is_afloat(walker))
  var tags = captions.standing_tags(scene.game, afloat)
  if scene.preview is some(outcome) { tags.append(captions.forecast_tags(outcome)) }
  tags.map(tag => match tag {
    :stranded(walker) => on_walker(scene, tag, walker, "stranded")
    :will_strand(walker) => on_walker(scene, tag, walker, "will strand")
    :will_drift(slab) => Pill {
      tag,
      text: "will drift",
      center: scene.stage.center(slab).plus(0.0, 36.0),
    }
  })
}

fn on_walker(scene: Scene, tag: Tag, walker: Walker, text: Str) -> Pill {
  place = scene.game.place(walker)

  // Those who share a slab share a tag too, since there's no room for one each.
  center = if is_bank(place) {
    spot(scene.stage, scene.game, walker).plus(0.0, 2.0)
  } else {
    scene.stage.center(place).plus(0.0, -62.0)
  }

  Pill { tag, text, center }
}
