// Builds a bridge from its number. Turned half way round it's the same bridge, so that both sides
// face the same ice.
import json { Json }
import random { Rng }
import ./game { Game }
import ./ice { Ice, Thickness }
import ./web { Place, Web, east_bank, first_slab, place_count, west_bank }

// A bridge is columns of slabs, which alternate between two sizes.
pub table Span | title: Str    | columns: Int | outer_rows: Int | inner_rows: Int {
  narrows      | "The Narrows" | 5            | 3               | 2
  sound        | "The Sound"   | 5            | 3               | 4
  strait       | "The Strait"  | 7            | 4               | 3
}

Span is Json

pub type BridgeNumber = Int where 1 <= it <= 9999, "Give a number from 1 to 9999."

// Columns count from the west. `offset` is the distance from the center line, in half rows.
pub data Slab { key place: Place, column: Int, row: Int, offset: Int }

// A name such as "C2".
pub fn Slab.name(self) -> Text { "{"ABCDEFG"[@column..@column + 1]}{@row + 1}" }

pub fn Span.rows(self, column: Int) -> Int {
  if column % 2 == 0 { @outer_rows } else { @inner_rows }
}

pub fn Span.slabs(self) -> List<Slab> {
  var slabs = List<Slab>()
  for column in 0..@columns {
    rows = @rows(column)
    for row in 0..rows {
      slabs.push(Slab { place: first_slab + slabs.size, column, row, offset: 2 * row + 1 - rows })
    }
  }

  slabs
}

// Draws bridges until it has one that the heaviest walker could cross.
pub fn build(span: Span, number: BridgeNumber) -> Ice {
  var rng = random.new(number)
  loop {
    ice = Ice { web: Frozen.of(weave(span, edit rng)), thickness: freeze(span, edit rng) }
    if Game(ice, opener: :west).status(:west_hauler) == :walking { return ice }
  }
}

fn opposite(slabs: [Slab], place: Place) -> Place { 2 * first_slab + slabs.size - 1 - place }

// Every slab gets a link to each column beside it, and a few get more. A sparse web is one that
// can be cut.
fn weave(span: Span, edit rng: Rng) -> Web {
  slabs = span.slabs()
  var web = Web()
  for slab in slabs[..slabs.size / 2 + 1] {
    if slab.column == 0 {
      web.link(west_bank, slab.place)
      web.link(east_bank, opposite(slabs, slab.place))
    }

    for other in pick_neighbors(slabs, slab, edit rng) {
      web.link(slab.place, other.place)
      web.link(opposite(slabs, slab.place), opposite(slabs, other.place))
    }
  }

  web
}

fn pick_neighbors(slabs: [Slab], slab: Slab, edit rng: Rng) -> List<Slab> {
  var picked = List<Slab>()
  for column in [slab.column - 1, slab.column + 1] {
    near = slabs.filter(other => other.column == column and (other.offset - slab.offset).abs() == 1)
    count = if rng.chance(0.15) { 2 } else { 1 }
    picked.append(rng.sample(near, count))
  }

  if rng.chance(0.3) {
    picked.append(slabs.filter(other => other.column == slab.column and other.row == slab.row + 1))
  }

  picked
}

// The six walkers weigh 12 together, so the middle column can never bear them all. It may get
// one unit more than this, since its slabs thicken in pairs.
table column_units(columns_from_middle: Int) -> Int {
  0    => 10
  1    => 12
  else => 13
}

const thickest = 8

fn freeze(span: Span, edit rng: Rng) -> [Thickness; place_count] {
  slabs = span.slabs()
  var thickness: [Thickness; place_count] = [0; place_count]
  for slab in slabs { thickness[slab.place] = 1 }

  middle = span.columns / 2
  for column in 0..=middle {
    places = slabs.filter(slab => slab.column == column).map(slab => slab.place)
    while places.sum(place => Int(thickness[place])) < column_units(middle - column) {
      place = places[rng.below(places.size)]
      thickness[place] = min(thickness[place] + 1, thickest)
      thickness[opposite(slabs, place)] = thickness[place]
    }
  }

  thickness
}
