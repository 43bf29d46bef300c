import crc { crc32 }
import ./walkers { Walker }

expect Span.all.map(span => span.slabs().size) == [13, 17, 25]
expect Span.narrows.slabs().map(slab => slab.name())[..6] == ["A1", "A2", "A3", "B1", "B2", "C1"]

// There are few enough bridges to try them all.
test "every bridge is fair" {
  span = each(Span.all)
  for number in 1..=9999 {
    expect_same_from_both_sides(span, number)
    expect_room_for_anyone_but_not_everyone(span, number)
  }
}

fn expect_same_from_both_sides(span: Span, number: BridgeNumber) {
  ice = build(span, number)
  slabs = span.slabs()
  for i, a in slabs {
    twin = slabs[slabs.size - 1 - i]
    expect ice.thickness[a.place] == ice.thickness[twin.place]
    expect ice.web.joins(a.place, west_bank) == ice.web.joins(twin.place, east_bank)
    for j, b in slabs {
      expect ice.web.joins(a.place, b.place)
        == ice.web.joins(twin.place, slabs[slabs.size - 1 - j].place)
    }
  }
}

fn expect_room_for_anyone_but_not_everyone(span: Span, number: BridgeNumber) {
  ice = build(span, number)
  expect ice.drifted() == ice
  expect Walker.all.all(walker => Game(ice, opener: :west).status(walker) == :walking)
  middle = span.slabs().filter(slab => slab.column == span.columns / 2)
  expect middle.sum(slab => Int(ice.thickness[slab.place])) < 12
}

test "a number always gives the same bridge" {
  expect build(:strait, 7) == build(:strait, 7) and build(:strait, 7) != build(:strait, 8)
}

fn name_of(slabs: [Slab], place: Place) -> Text {
  if place < first_slab { ["W", "E"][place] } else { slabs[place - first_slab].name() }
}

// A line for each slab, with its thickness and what it's joined to.
fn chart(span: Span, number: BridgeNumber) -> List<Text> {
  (ice, slabs) = (build(span, number), span.slabs())
  slabs.map(slab => {
    joined = ice.web.neighbors[slab.place].sorted().map(place => name_of(slabs, place))
    "{slab.name()} {ice.thickness[slab.place]}: {joined.join(" ")}"
  })
}

// People's saves, and the numbers that they've shared, depend on the answers in the next two tests.
// If one fails, mend the builder. A new kind of bridge needs a new water.
test "a bridge is as it was first published" {
  expect chart(:narrows, 158) == [
    "A1 6: W B1", "A2 4: W A3 B2", "A3 3: W A2 B2", "B1 6: A1 C1 C2", "B2 6: A2 A3 C2 C3",
    "C1 5: B1 C2 D1", "C2 1: B1 B2 C1 C3 D1 D2", "C3 5: B2 C2 D2", "D1 6: C1 C2 E1 E2",
    "D2 6: C2 C3 E3", "E1 3: E D1 E2", "E2 4: E D1 E1", "E3 6: E D2",
  ]
}

test "every bridge is as it was first published" {
  expect checksum(:narrows) == 2643948103
  expect checksum(:sound) == 4194527855
  expect checksum(:strait) == 4054389046
}

fn checksum(span: Span) -> Int {
  var sum: u32 = 0
  for slab in span.slabs() {
    sum = crc32(sum, "{slab.place} {slab.name()} {slab.offset};")
  }

  for number in 1..=9999 {
    ice = build(span, number)
    var bytes = List<u8>()
    for place, neighbors in ice.web.neighbors {
      bytes.push(u8(ice.thickness[place]))
      bytes.put_le32(u32(neighbors.sum(neighbor => 1 << neighbor)))
    }

    sum = crc32(sum, bytes)
  }

  sum
}
