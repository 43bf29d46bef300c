// Hands a tab's game from one visit to the next. Session storage can't be trusted with that, since
// Chromium may give each visit a process of its own, and a process never reads that storage twice.
// Local storage is always up to date, so the game goes there too, under an id for the tab.
import json { Json }
import page
import storage

data Visit is Json { noted: Moment, has_left: Bool }

// Each tab has two entries: "tab/ID/game", and "tab/ID/visit" for when it was last on the game.
const prefix = "tab/"

// A browser keeps an old visit for less than an hour. Without one, session storage is enough.
const kept_for = 24h

var tab_id = identify_tab()
var has_left = false

// On a jump from one visit straight to another, the first may leave after the second has arrived.
live other_visits =
  storage.watch(prefix, on.outside_change: if is_vacant(@tab_id) and not @has_left { note_visit() })

fn read_entry(id: Str, part: Str) -> Text? { Storage.get(:local, "{prefix}{id}/{part}") }

fn visit_of(id: Str) -> Visit? { json.try_decode<Visit>(try read_entry(id, "visit")) }

fn is_vacant(id: Str) -> Bool { visit_of(id)?.has_left == true }

// What can't be replaced is removed, so that it isn't taken for the latest.
pub fn replace_entry(name: Str, text: Str?) {
  claim before Storage.set(_, written, _) { written.starts_with(prefix) }

  key = "{prefix}{name}"
  if not Storage.set(:local, key, text) { _ = Storage.set(:local, key, none) }
}

// A duplicated tab starts with the id of one that's still on the game, so it needs its own.
fn identify_tab() -> Text {
  if Storage.get(:session, "tab") is some(id) and is_vacant(id) { id } else { page.uuid() }
}

// The id is stored each time, since a page that's loaded ahead loses its first session storage.
pub fn note_visit() {
  claim before Storage.set(area, written, _) { area == :session or written.starts_with(prefix) }

  _ = Storage.set(:session, "tab", @tab_id)
  replace_entry("{@tab_id}/visit", json.encode(Visit { noted: Clock.now(), has_left: @has_left }))
}

pub fn keep_game(game: Str) {
  note_visit()
  replace_entry("{@tab_id}/game", game)
}

// The game as it last changed in this tab, unless that couldn't be stored.
pub fn kept_game() -> Text? { read_entry(@tab_id, "game") }

// Nothing says that a tab has closed, so its entries go once they're old.
task tidy_up {
  note_visit()
  for key in Storage.keys(:local) {
    name = key.strip_prefix(prefix) else continue
    visit = visit_of(name.cut('/').0)
    if visit is some(last) and Clock.now() - last.noted < kept_for { continue }
    replace_entry(name, none)
  }
}

task follow_visits {
  loop {
    await Window.wait_for([if @has_left { "pageshow" } else { "pagehide" }])
    @has_left = not @has_left
    note_visit()
  }
}
