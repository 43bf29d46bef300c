// Where a game is stored, and which copy to trust. There are three, and the most trusted is first:
// 1. The tab's copy in local storage, which handover.stet keeps. It's never out of date, but it
//    goes after a day, or when it can't be replaced.
// 2. The tab's copy in session storage. It lasts as long as the tab, but it can be out of date
//    after a visit to another site.
// 3. The game that changed last in any tab. It's for a tab that has no game of its own.
import json
import storage
import ./handover
import ./saves { Saved }

live session_copy = storage.slot("own-crossing", Saved {}, area: :session)
live changed_last = storage.slot("crossing", Saved {})

fn own_game() -> Saved? {
  if handover.kept_game() is some(text) and json.try_decode<Saved>(text) is some(kept) {
    return kept
  }

  // After a save that failed, what's in session storage is older than what's on the page.
  if @session_copy.has_failed { none } else { @session_copy.found }
}

// The game for a page that has just loaded, which is a fresh one if there's no copy at all.
pub fn to_open() -> Saved { own_game() else @changed_last.value }

// The game for a page that Back or Forward has woken. If it's none, the page's own is the best.
pub fn to_wake_to() -> Saved? {
  @session_copy.read_again()
  own_game()
}

pub fn save(game: Saved) {
  @session_copy.set(game)
  @changed_last.set(game)
  handover.keep_game(json.encode(game))
}

// Makes a game the tab's own without counting that as a change, so a new tab opens what it would
// have. Otherwise a tab where nothing has changed yet would reload as another tab's game.
pub fn adopt(game: Saved) {
  if @session_copy.found != game { @session_copy.set(game) }
}
