import ./walkers { Walker }

expect Span.all.map(span => span.slabs().size) == [13, 17, 25]
expect Span.narrows.slabs().map(slab => slab.name())[..6] == ["A1", "A2", "A3", "B1", "B2", "C1"]

test "both sides face the same bridge" (span: Span, number: BridgeNumber) {
  ice = build(span, number)
  slabs = span.slabs()
  for i, a in slabs {
    twin = slabs[slabs.size - 1 - i]
    expect ice.thickness[a.place] == ice.thickness[twin.place]
    expect ice.web.joins(a.place, west_bank) == ice.web.joins(twin.place, east_bank)
    for j, b in slabs {
      expect ice.web.joins(a.place, b.place)
        == ice.web.joins(twin.place, slabs[slabs.size - 1 - j].place)
    }
  }
}

test "anyone can cross a new bridge, but not everyone" (span: Span, number: BridgeNumber) {
  ice = build(span, number)
  expect ice.drifted() == ice
  expect Walker.all.all(walker => Game(ice).status(walker) == :walking)
  middle = span.slabs().filter(slab => slab.column == span.columns / 2)
  expect middle.sum(slab => Int(ice.thickness[slab.place])) < 12
}

test "a number always gives the same bridge" {
  expect build(:strait, 7) == build(:strait, 7) and build(:strait, 7) != build(:strait, 8)
}
