// Reads back the text that the page writes on its canvas, and where it goes.
import test_tabs { BrowserTab, css, wait }
import ./game { Step }
import ./page_helpers { go_to, open_page, open_phone, pick, resume }
import ./pen { Lettering }
import ./spots { spot }
import ./story_helpers { before_the_rescue, save_of, sharing_a2 }

with test_tabs, Lettering = UnseenLettering {}

type UnseenLettering {}

UnseenLettering is Lettering {
  fn write(self, _pen: Pen, _text: Str, _center: Point) {}
}

data Label { text: Text, center: Point }

// A wait draws a few frames, each of which begins with the same slab's numeral. This is the last.
fn next_frame() -> List<Label> {
  earlier = Lettering.write.calls.size
  wait(100ms)
  labels = Lettering.write.calls[earlier..].map(call => Label {
    text: call.args.text,
    center: call.args.center,
  })

  start = labels.find_last_where(label => label == labels[0]) else panic("nothing was written")
  labels[start..]
}

fn Label.distance(self, point: Point) -> F64 { (@center.x - point.x).hypot(@center.y - point.y) }

// Names, numerals and weights all have a digit.
fn is_tag(label: Label) -> Bool { not label.text.bytes.any(byte => byte.is_digit()) }

// What's written on top of each slab, with its name first.
fn read_slabs(frame: [Label], stage: Stage) -> List<Text> {
  stage.slabs.map(slab => {
    center = stage.center(slab.place)
    names =
      frame.filter(label => label.text == slab.name() and label.distance(center) < stage.radius())
    on_top = frame.filter(label => label.text != slab.name() and label.distance(center) < 20.0)
    (names + on_top.sorted_by(label => label.center.y)).map(label => label.text).join(" ")
  })
}

// Each tag, and what it belongs to: the walker who stands on it, or the slab just above it.
fn read_tags(frame: [Label], stage: Stage, game: Game) -> Set<Text> {
  var tags = Set<Text>()
  drop = if stage.is_upright { 45.0 } else { 36.0 }
  for label in frame.filter(label => is_tag(label)) {
    slabs =
      stage.slabs.filter(slab => label.distance(stage.center(slab.place).plus(0.0, drop)) < 10.0)
    walkers = Walker.all.filter(walker => label.distance(spot(stage, game, walker)) < 10.0)
    owners = slabs.map(slab => slab.name()) + walkers.map(walker => "{walker.name}")
    tags.add("{owners.join(" or ")}: {label.text}")
  }

  tags
}

test "each slab shows its thickness, and what its riders will leave" {
  set_time_limit(120s)
  (tab, stage) = (open_page(), Stage(:strait, false))
  expect read_slabs(next_frame(), stage) == [
    "A1 3", "A2 4", "A3 5", "A4 1", "B1 4", "B2 2", "B3 7", "C1 3", "C2 2", "C3 3", "C4 4", "D1 3",
    "D2 5", "D3 3", "E1 4", "E2 3", "E3 2", "E4 3", "F1 7", "F2 2", "F3 4", "G1 1", "G2 5", "G3 4",
    "G4 3",
  ]
  go_to(tab, "A3")
  expect read_slabs(next_frame(), stage)[..7]
    == ["A1 3", "A2 4", "A3 5→2", "A4 1", "B1 4", "B2 2", "B3 7"]
  pick(tab, "Porter")
  go_to(tab, "A3")
  expect read_slabs(next_frame(), stage)[2] == "A3 5→0"
  go_to(tab, "B3")
  expect read_slabs(next_frame(), stage)[..7]
    == ["A1 3", "A2 4", "A3 3→0", "A4 1", "B1 4", "B2 2", "B3 7→5"]
}

test "each walker shows its weight, and so does the ice that it melts" {
  set_time_limit(120s)
  tab = open_page()
  go_to(tab, "A3")
  tab.click("To B3")
  wait(250ms)

  // These are drawn about an origin of their own.
  frame = next_frame().filter(label => label.center.x == 0.0)
  expect frame.map(label => label.text) == ["−3", "1", "2", "3", "1", "2", "3"]
}

test "tags tell who's stranded, and what a step would strand or set adrift" {
  set_time_limit(120s)
  stage = Stage(:narrows, each(false, true))
  var told = before_the_rescue()
  tab = open_page(save: save_of(told), width: if stage.is_upright { 360 } else { 1280 })
  expect read_tags(next_frame(), stage, told.game()) == Set.of(["east_scout: stranded"])
  expect read_slabs(next_frame(), stage) == [
    "", "A2 1", "A3 1", "", "B2 1", "", "C2 1→0", "", "D1 1", "D2 stranded 1→0", "E1 1", "E2 1", "",
  ]
  tab.hover("To B2")
  expect read_tags(next_frame(), stage, told.game())
    == Set.of(["east_scout: stranded", "D2: will drift", "west_scout: will strand"])
  tab.hover("To D1")
  expect read_tags(next_frame(), stage, told.game())
    == Set.of(["east_scout: stranded", "D2: will drift"])

  // Nobody is tagged in the boat, but there's no route from home either.
  tab.click("To D1")
  tab.hover(css("h1"))
  expect told.play(Step { walker: :west_scout, to: 10 })
  expect read_tags(next_frame(), stage, told.game()).is_empty()
  wait(4s)
  expect read_tags(next_frame(), stage, told.game()) == Set.of(["east_scout: stranded"])
  expect read_slabs(next_frame(), stage)
    == ["", "A2 1", "A3 1", "", "B2 1", "", "", "", "D1 1→0", "", "E1 1", "E2 1", ""]
}

test "on a shared slab, the tag is on the walker who's stranded" {
  stage = Stage(:strait, false)
  told = sharing_a2()
  game = told.game()
  expect (game.status(:west_porter), game.status(:west_hauler)) == (:walking, :stranded)

  _ = resume(told)
  (porter, hauler) = (spot(stage, game, :west_porter), spot(stage, game, :west_hauler))
  tags = next_frame().filter(label => is_tag(label) and label.distance(hauler) < 70.0)
  expect tags.size == 1 and tags[0].distance(hauler) < tags[0].distance(porter)
  expect read_tags(next_frame(), stage, game).has("west_hauler: ×")
}

test "a slab keeps its name while it has riders" {
  stage = Stage(:strait, each(false, true))
  _ = if stage.is_upright { open_phone(save: save_of(sharing_a2())) } else { resume(sharing_a2()) }
  ridden = read_slabs(next_frame(), stage).filter(text => text.contains("→"))
  expect ridden.map(text => "{text.cut(' ').0}") == ["A2", "G1", "G3"]
}

test "a tap's preview stays on the canvas once the finger has lifted" {
  (told, stage) = (before_the_rescue(), Stage(:narrows, true))
  tab = open_phone(save: save_of(told))
  tab.tap("To B2")
  expect read_tags(next_frame(), stage, told.game())
    == Set.of(["east_scout: stranded", "D2: will drift", "west_scout: will strand"])
}
