# The Thinning Ice Bridge

This is a game for one person against the page, drawn on a canvas. Two parties cross a web of ice slabs in opposite directions, and every step melts ice that both of them need. Each party has a Scout, a Porter and a Hauler, who weigh 1, 2 and 3. The side that delivers the most weight to the far bank wins, and there's never enough ice for everyone.

## Running it

The game is written in Stet, whose pages are experimental. It needs Node 22.15 or later, and its tests need Chromium.

    stet run --watch      # serves the page at http://127.0.0.1:8080
    stet prove            # proves the claims
    stet test             # runs the tests, which takes about ten minutes
    stet test --scripts   # also runs the scripts in test/
    stet release          # writes the site to site/dist

## How to play

You lead the orange party from the west bank. Pick a walker, and the places that it can step to get a ring. Click one to go there. A slab's number is its thickness, and "4→2" is a slab of 4 that has 2 to spare under those who stand on it.

Point at a slab first for a preview of what the step would melt, set adrift or strand. With a finger, tap once for the preview and again to go. The dots are your walker's safest route, and a broken red ring marks a step that strands one of your party or sets the walker adrift.

The buttons below the picture do the same, and so do the keys. 1, 2 and 3 pick a walker, S looks at the next step, and Enter takes it. H gives a hint, U is Undo, and N opens "New crossing". There you choose one of three waters, one of three rivals and a bridge's number. You can play one crossing, or a match of two legs for your record.

### A short game

In "New crossing", choose The Narrows, Wily and "One crossing". Leave "The page goes first" unticked, enter the number 45, and press "Set out". Then take these steps.

| You step | What happens |
|-|-|
| Hauler to A1 | The page's Hauler steps to E3. |
| Porter to A2 | The page's Porter steps to E2. |
| Porter to B2 | B2 can no longer bear the page's Hauler, who is stranded. The page's Porter steps to D1, and strands your Hauler in the same way. |
| Porter to C2 | Your Porter takes all of C2, which strands everyone else. The page can't move, so you go on alone. |
| Porter to D1 | C2 melts away behind you. |
| Porter to E2, and then to the east bank | Your Porter delivers 2, and the card says "You win, 2 to 0". |

## The rules

### A crossing

1. Leaving a slab melts it by exactly the walker's weight. Ice never grows back.
2. A slab drifts away when no chain of ice joins it to either bank, and only then. A boat takes its riders back to their own bank.
3. A walker is stranded when no remaining route to the far bank can bear that weight, and only then. A stranded walker stays put, but if a boat takes it home, it walks again if there's a route from there.
4. The game ends when neither side can move. The most weight delivered wins, and equal weights tie.
5. A turn is one step by one walker, along one link of ice. There's no passing, but a side that can't move is skipped.
6. Walkers may share a slab that's at least as thick as their total weight, so a route counts only the ice that's to spare.
7. A walker may step backward, even onto its own bank. One that has crossed stays there.

A water and a number always give the same bridge, whoever goes first, and in later versions too.

You go first unless you tick "The page goes first", and then the page opens by itself, at the rival's skill. That choice and the kind of game change only when you press "Set out", so "Try this bridge again" and "Another bridge" keep them. "New crossing" opens with both as they were when the game in play was set out. A fresh page plays one crossing with you first, and so does a save from before there were such choices.

### Help

Undo takes back your last step and all that the page has done since. It's disabled until you've taken a step in this crossing or leg, so it never takes back the page's opening step or goes back into the first leg. It works at the card that ends a crossing or a first leg, but not once a match's last step is taken. There's no Redo.

"Finish for me" is offered whenever it's your move and the page can't move, and has the page take your steps. It stops as soon as a boat lets the page move again, and the status line says so if your move comes again.

### Matches and the record

A match is two crossings, called legs, which start on exactly the same ice. Whoever didn't open the first leg opens the return leg, which begins once you ask for it. The side that delivers more weight over both legs wins, and equal totals tie.

A hint that's given or a step that's undone makes that match practice for good. Previews, "Finish for me" and a key that does nothing don't.

A match counts in your record as its last step is taken, unless it's practice. Single crossings never count. Each water, number and rival counts once, whoever went first, and later play never changes or loses the first result. A result that couldn't be saved is never counted, and one that can't be read is as if it had never been played, so that bridge and rival can be played again. The other results stand. All tabs share one record, which outlasts them and is kept apart from the games.

The last card gives each leg's score with your weight first. It then says the first of these that was true as the match ended: it was practice, the record already had it, the record couldn't be saved, or it was added.

### Coming back

Each tab plays its own game, and so does a duplicate of a tab. A reload, Back, Forward and the game's address all give that tab's latest game, with its setup, who went first, every step, practice and its card. The page then takes any step that it still owes. Coming back never counts a result, repeats a step, brings in another tab's game or changes what a new tab opens.

A new tab opens the game that changed last, and a hint that makes a match practice counts as a change. No other game outlasts its tab, and one that you replace is gone. A tab's copy in local storage is removed when the game is opened a day or more after that tab last used it.

### The controls

- A mouse, a pen or Enter takes a step at once, even beside a touch screen. A tap takes only the step that's already previewed, however that preview came. A tap on any other allowed slab, bank or step button previews it, and the status line then ends "Tap again to go."
- A tap's preview has no time limit. Picking a walker, a hint, a refused step, Undo and a new crossing each drop it.
- In the picture, a click or a tap counts only if it begins and ends on the same walker, slab or bank. Your walker and the slab under it are two things. Any other press does nothing, and nor does pointing or pressing at the open sea, the sky or the mountains.
- The step buttons and the S key go from the west bank, through the slabs by letter and number, to the east bank. S may scroll its button into view, but moving the mouse never scrolls the page.
- While a bridge's number is bad or empty, the field says "Enter a whole number from 1 to 9999.", and "Set out" can't be pressed.

### The screen

- Every slab shows its name, clear of walkers, numerals and tags, even while someone stands on it. No card covers ice, at any size.
- In a window up to 700 pixels wide, the picture stands upright, and a shorter screen gets a smaller picture.
- At 375×667 and 390×800, the whole picture, the tools, the step buttons, three lines of the status line, a match's line and any card are in view together, and nothing covers the ice. A preview moves neither the picture nor a button, and a long one runs on downward. All of "New crossing" is in view too, even with a bad number, and each choice fits its field.
- With the browser's font size from 16 to 24, in windows from 375 to 1920 wide, the status line is at least 250 pixels wide and nothing scrolls sideways. The text keeps its size, so the parties move below the status line, and you may have to scroll down.
- If the browser is set to reduce motion, the picture is still while you leave it alone.

## Known limits

- A slow second click on "Play the return leg" can land on a step button that has taken its place. That takes the step, and undoing it makes the match practice. A quick double click takes no step, and a second tap only previews one.
- A mouse press that begins just outside one of the picture's rounded corners counts as beginning where the last press did. If it's then let go on that same thing, it clicks it.
- Hints and "Finish for me" look only a few steps ahead, so they can miss the best score.
- A match that's open in two tabs is two games from then on. Help in one doesn't make the other practice, so the other can still count.
- If two tabs end a match on the same bridge and rival at almost the same moment, both may say "Added to your record." Only one result is kept, and it may be the later.
- If the browser won't store a game, the page says so and play goes on. A new tab may then open an older position. So may a reload, which doesn't make a match practice, and with site data blocked it opens a fresh page. Back still gives the game as it was left, if the browser has kept that page.
- A tab that's duplicated while it's on some other page can't be told from the first, so each may come back to what the other has played.
- A tab that's reloaded after a crash keeps its game, but is taken for a duplicate. If the browser has kept a visit from before the crash, Back to it can show an older position.
- Only upright phones are promised. On its side, a phone may not show the picture and the status line together.

## What's proved

The proofs are about the code that works out the game, for any ice and either side. Unless a line says otherwise, it's about the answer, provided that there is one, so it doesn't rule out a hang or a panic.

**A crossing keeps its seven rules.** Each side has one walker of each weight, and everyone starts at home. A step is allowed just when it's that side's turn, the walker has a route and hasn't crossed, and one link leads to a place that can bear the walker along with those already there. The list of possible steps holds just those. A step changes no ice and moves nobody except as the rules say, and one that's refused changes nothing.

Nobody ever stands on open water or on ice that's too thin, and no slab ever has more to spare than it had. There's always a step to take until the game is over, and every game ends within 546 steps. Listing the steps or taking one never hangs or panics.

**Previews, the logbook and the picture are told the truth** about which slabs a step sets adrift, who's riding those, who's newly stranded, and whether the step earns a red ring. A slab's numerals are its thickness and, if it has riders, that less their weight. The "stranded" tags are for just the stranded walkers who aren't in a boat, and "will drift" and "will strand" are for just what the previewed step would do.

**Each crossing or leg starts on the whole bridge** of its water and number. The side that's asked to open has the first turn if it can move, and who went first never changes. A game holds only allowed steps, whatever a save says. Replaying the steps that it saves gives the same game back, with both legs of a match and whether it's practice.

**Undo is allowed just when the rules say,** and leaves the page's opening step. The code that shortens the list of steps removes your last step and all that followed, and nothing else. That an allowed Undo runs this code, exactly once, is only tested.

**A match has two legs with the same bridge and rival,** and each side opens one. The return leg begins only once the first is over, and the first never changes after that. The totals are exactly the weight delivered, and the larger wins. A hint that's given or a step that's undone makes the match practice for good in that tab, and no other move does. Nothing changes a match after its last step.

**The function that stores a result** stores only a finished match that isn't practice, as won, tied or lost by the totals. It looks for an earlier result first, and never replaces one that it could read. Its answer for the last card follows from what it found and what the browser said. Catching up after Back or Forward never calls it, and the code that keeps a tab's copy in local storage never writes to the record. That a match is handed to it, that no other code changes a result, and that results are kept apart, read back and counted correctly are only tested.

**The search behind the page's steps and hints always ends,** and gives an allowed step unless the game is over. The page never picks a step of yours while one of its own walkers can move, and always finds one when only you can move. That it waits for you to press "Finish for me", and hands the game back afterward, is only tested.

**A tap never takes a step other than the one that's previewed.** Telling a finger from a mouse, and that a second tap does take its step, are only tested.

Some things are checked as the page runs. A save that can't be read is passed over for the next copy, or else a fresh game. A save's steps are replayed as far as the first that isn't allowed, and its return leg is dropped unless the first leg reaches its end. If the page's own code ever tried a step that isn't allowed, it would panic, and the game would stay as it was. Any index or sum that the compiler couldn't prove safe is guarded.

## What's only tested

The controls, all that's written and drawn, the page stepping when it should, and saving, loading and coming back are only tested. The tests play whole games in Chromium by mouse, finger and keys, read back the words and the pixels, and measure the layout. They use several tabs, old and damaged saves, and storage that's full or blocked.

Building a bridge is only tested, but on all 29,997 of them. Each is the same from both sides, has no loose slab, and lets any one walker cross but not all six, so either side can open. Checksums pin them as they were first published. The rivals' strength and the safest route are only tested too. Besides the proofs, random games and matches are compared with separate, slow models.

The scenery, the ring along a bank and the fit of the choices in "New crossing" were checked by eye, and nobody has listened to the sound. The fullest record, of 89,991 results, was tried by hand, and opens in about 1.5 seconds. The page has been tried only in Chromium, and touch only with its simulated fingers.

## Where the code is

The program is in site/src, and each file begins by saying what it's for. The styles are in site/style.css.

| Part | Files |
|-|-|
| The rules | web, ice, walkers, game, game_lemmas, story, contest |
| Bridges, and the page's player | bridge, outlook, rival |
| What a step did, and its words | outcome, words, captions |
| The game in play | session, previews, finishing, sound |
| What's stored | saves, copies, handover, record |
| Views | app, board, panels, step_buttons, chooser, ending, guide |
| The pointer | presses, scrolling |
| Where things are, and how they move | stage, spots, motion, scene, pills |
| Drawing | picture, scenery, floes, figures, marks, pen |

The tests are the .tests files beside the code, and share the helpers in those whose names end in `_helpers`. The scripts in test/ do what a page test can't, such as leaving for another site. Stet keeps its record of the saved types in saved/, and its slowest proofs in proofs/.

A save holds only a game's setup, who went first and its steps, so a new kind of bridge needs a new water. After a rollback to before "The page goes first", a game that the page opened would come back with no steps.

The page uses Stet's look, icons, dialog and shortcuts. It leaves out extra/undo, since the list of steps is already the history. It leaves out toasts and tooltips, since previews and refusals share one status line, which never covers the ice. The record is three sentences, so it doesn't use extra/data_table. It has a `Storage` key for each result, since one `storage.slot` can lose a result when two tabs save together, and `storage.records` can't say at once whether it saved.
