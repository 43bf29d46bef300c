// On the first bridge, places 2 and 26 are A1 and G4, beside the two banks.
const west = Step { walker: :west_scout, to: 2 }
const east = Step { walker: :east_scout, to: 26 }
const back = Step { walker: :west_scout, to: 0 }

test "a replay stops at a step that isn't allowed" {
  expect replay(Setup {}, [west, west, east], opener: :west).steps() == [west]
  expect replay(Setup {}, [west, east, back], opener: :west).steps() == [west, east, back]
}

test "Undo goes back one of the west's steps at a time, as far as the start" {
  var story = replay(Setup {}, [west, east, back], opener: :west)
  expect story.undo() == back and story.steps() == [west, east]
  expect story.undo() == west and story == Story(Setup {}, opener: :west)
  expect story.undo() is none
}

test "when the east opens, the west has to wait, and Undo leaves the opening step" {
  expect replay(Setup {}, [west], opener: :east).steps() == []
  var story = replay(Setup {}, [east, west], opener: :east)
  expect story.undo() == west and story.undo() is none and story.steps() == [east]
}
