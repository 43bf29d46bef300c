// Where things are in the picture, in the canvas's own units.
import ./bridge { Slab, Span }
import ./web { Place, east_bank, first_slab, is_bank, west_bank }

pub data Point { x: F64, y: F64 }

pub fn Point.new(x: F64, y: F64) -> Point { Point { x, y } }
pub fn Point.plus(self, x: F64, y: F64) -> Point { Point(@x + x, @y + y) }

pub fn Point.toward(self, other: Point, share: F64) -> Point {
  @plus((other.x - @x) * share, (other.y - @y) * share)
}

// On a narrow screen the stage is upright, with the west bank at the bottom. It's then short
// enough to share a phone's screen with the controls, and style.css relies on its shape.
pub data Stage { span: Span, slabs: List<Slab>, is_upright: Bool }

pub fn Stage.new(span: Span, is_upright: Bool) -> Stage {
  Stage { span, slabs: span.slabs(), is_upright }
}

pub fn Stage.width(self) -> F64 {
  if @is_upright { 560.0 } else { 1200.0 }
}

pub fn Stage.height(self) -> F64 {
  if @is_upright { 720.0 } else { 600.0 }
}

pub fn Stage.horizon(self) -> F64 {
  if @is_upright { 0.0 } else { 128.0 }
}

// Half of a slab's width. It's seen at a slant, so it's less deep than it's wide.
pub fn Stage.radius(self) -> F64 {
  if @is_upright or @span.columns > 5 { 46.0 } else { 54.0 }
}

pub const slant = 0.58

// The point at a distance from the west's edge of the stage, and to one side of the center line.
fn Stage.at(self, along: F64, aside: F64) -> Point {
  if @is_upright { Point(280.0 + aside, @height() - along) } else { Point(along, 356.0 + aside) }
}

fn Stage.length(self) -> F64 {
  if @is_upright { @height() } else { @width() }
}

fn Stage.bank_depth(self) -> F64 {
  if @is_upright { 72.0 } else { 124.0 }
}

// A point on a bank, some way inland from its shore.
pub fn Stage.ashore(self, bank: Place, inland: F64, aside: F64) -> Point {
  from_edge = @bank_depth() - inland
  @at(if bank == west_bank { from_edge } else { @length() - from_edge }, aside)
}

pub fn Stage.bank_at(self, point: Point) -> Place? {
  if point.y < @horizon() { return none }
  along = if @is_upright { @height() - point.y } else { point.x }
  reach = @bank_depth() + 12.0
  if along < reach { west_bank } else if along > @length() - reach { east_bank } else { none }
}

pub fn Stage.slab(self, place: Place) -> Slab { @slabs[place - first_slab] }

fn Stage.aside(self, place: Place) -> F64 {
  half_row = if @span == :narrows { 76.0 } else if @is_upright { 74.0 } else { 57.0 }
  F64(@slab(place).offset) * half_row
}

pub fn Stage.center(self, place: Place) -> Point {
  if is_bank(place) { return @ashore(place, 20.0, 0.0) }
  margin = @bank_depth() + if @is_upright { 62.0 } else { 92.0 }
  share = F64(@slab(place).column) / F64(@span.columns - 1)
  @at(margin + share * (@length() - 2.0 * margin), @aside(place))
}

// Where a link from `other` meets this place. One to a bank goes straight to the shore.
pub fn Stage.link_end(self, place: Place, other: Place) -> Point {
  if is_bank(place) { @ashore(place, 20.0, @aside(other)) } else { @center(place) }
}
