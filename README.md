# The Thinning Ice Bridge

A game against the page, drawn on a canvas. Two parties cross a web of ice slabs in opposite directions, and every step melts ice that both of them need. Each has a Scout, a Porter and a Hauler, who weigh 1, 2 and 3. The side that delivers the most weight wins, and there's never enough ice for everyone.

Pick one of your orange walkers, and then a ringed slab. Point at a slab first to see what the step would melt, set adrift or strand. With a finger, tap once to see that, and again to go. The buttons below the picture do the same, and the page lists its keys. **New crossing** offers three waters, three rivals and numbered bridges. Play one crossing, or a match of two legs for your record, and let the page go first if you like. There are hints and Undo, and a game outlasts a reload.

It's written in Stet, whose pages are experimental. It has been tried only in Chromium.

    stet run --watch      # serves the page, and needs Node 22.15 or later
    stet prove            # proves the claims
    stet test             # runs the tests, some of them in Chromium
    stet test --scripts   # also runs test/, which tries Back and large text in Chromium
    stet release          # writes the site to site/dist

## The rules

1. Leaving a slab melts it by exactly the walker's weight. Ice never grows back.
2. A slab drifts away when no chain of ice joins it to either bank, and only then. A boat takes its riders back to their own bank.
3. A walker is stranded when no remaining route to the far bank can bear that weight, and only then.
4. The most weight delivered wins.

SPEC.md leaves the rest open, and this is what was decided:

- A turn is one step by one walker, and you go first unless you let the page (see below). There's no passing, but a side that can't move is skipped. The game ends when neither can, and equal weights tie.
- Walkers may share a slab that's at least as thick as their total weight. What its riders will melt is already spoken for, so a route counts only the ice that's to spare.
- A walker may step backward, even onto its own bank. One that has crossed stays there.
- A stranded walker stays put, but "stranded" isn't final. If its slab drifts, it goes home, and walks again if there's a route from there.
- There's no Redo, and a game that's replaced or closed needn't be recoverable.
- Each tab plays its own game. A new tab opens the game that changed last, so that's the only one that outlasts its tab.
- A water and a number always give the same bridge, in later versions too, since a save holds only its setup, who went first and its steps. A new kind of bridge needs a new water.

## Coming back

1. A reload, Back, Forward and the game's address all give that tab's latest game: its setup, who went first, every step, practice and its card.
2. Coming back never counts a result or brings in another tab's game, and doesn't change what a new tab opens. A step that the page still owes is then taken as usual.
3. Where the browser won't store a game, Back still gives it as it was left, if the browser has kept that page.

- A duplicated tab is a game of its own. The exception is one that's duplicated while it's on some other page, which the game can't tell from the first: each may then come back to what the other has played.
- A tab that's reloaded after a crash keeps its game, but is taken for a duplicate. If the browser has kept a visit from before the crash, Back to it can show an older position.
- A copy of each tab's game is kept in local storage. It's removed when the game is opened a day or more after that tab last used it.

## Who goes first

1. A water and a number give the same ice whoever goes first, and all the rules of a crossing are kept.
2. Undo never takes back the page's opening step.
3. Coming back never changes who went first, and never loses or repeats a step.

- With "The page goes first" ticked in "New crossing", the page opens a single crossing, or a match's first leg. It steps by itself, at the rival's skill, and you still lead the orange party from the west bank. You then open the return leg, and the match counts like any other.
- The choice belongs to the game. "Try this bridge again", "Another bridge", a reload and a new tab all keep it, and only "Set out" changes it.
- The box opens as it was when the game in play was set out, in a return leg too. It's unticked on a fresh page, and for a save from before there was a box.
- Undo is disabled until you've taken a step of your own.

## Matches, and the record

1. Both legs of a match start on exactly the same ice, and keep all the rules of a crossing. Each side opens one: whoever didn't open the first opens the return leg, which begins once you ask for it.
2. A match's totals are exactly the weight delivered in its two legs. The larger total wins, and equal totals tie.
3. The record holds only finished matches that were played without help, each once. A counted result is never changed or lost by later play.

- "New crossing" opens on the kind of game that's being played, and the last card's buttons keep that kind. A fresh page plays one crossing, and a save from before there were matches opens as one.
- Undo works within a leg, even at the first leg's card. It never takes back the page's opening step or goes back into the first leg, and it's disabled once the match's last step is taken.
- A hint given or a step undone makes that match practice for good. A key that does nothing isn't help, and nor are previews and "Finish for me".
- A match counts as its last step is taken, unless it's practice. Each water, number and rival counts once, whoever went first, and the first result that's counted stands. Single crossings never count.
- The last card says the first of these that was true as the match ended: it was practice, the record already had it, the record couldn't be saved, or it was added. It says the same after a reload.
- All tabs share one record, which outlasts them and is kept apart from the games.

The ticket left these open, and this is what was decided:

- The last card gives each leg's score with your weight first, whoever won.
- A result that couldn't be saved isn't counted, then or later, so that bridge and rival can be played for the record again.
- Each result is stored by itself. One that can't be read is as if it had never been played, and the others stand.
- A match that's open in two tabs is two games from then on, so help in one doesn't make the other practice. The hint that makes a match practice counts as a change, so a new tab opens that match.

## The controls

- A tap never takes a step other than the one that's already previewed, whether by a tap, a hint, the mouse or the keys. A tap on any other allowed step previews it, and the status line then ends "Tap again to go." Slabs, banks and step buttons all work alike.
- A tap's preview has no time limit. Picking a walker, a hint, a refused step, Undo and a new crossing each drop it, and a tap on the open sea doesn't.
- In the picture, a click or a tap counts only if it begins and ends on the same walker, slab or bank. Any other takes no step, picks nobody and gives no refusal. One of your walkers and the slab that it stands on are two things.
- The sky and the mountains are no place, like the open sea. Pointing, clicking or tapping there previews nothing, takes no step and gives no refusal.
- Moving the mouse never scrolls the page. The S key may, to bring its button into view.
- A mouse, a pen or Enter takes a step at once, even on a device with a touch screen.
- At 375×667 and 390×800, the whole picture, the tools, the step buttons and three lines of the status line are in view together. Nothing covers the ice, and a preview moves neither the picture nor a button. A longer preview runs on downward, and a shorter screen gets a smaller picture.
- On those phones, a match's line and all of each card are in view as well, and so is the whole of "New crossing", even with a bad number. Each of its choices fits its field. No card covers ice at any size.
- Only upright phones are promised. On its side, a phone may not show the picture and the status line together.
- With the browser's font size from 16 to 24, in windows from 375 to 1920 wide, the status line is at least 250 pixels wide and nothing scrolls sideways. The text keeps its size, so the parties move below the status line, and you may have to scroll down.
- "Finish for me" is offered whenever it's your move and the page can't move. It plays your side by a search that can miss the best score. It stops as soon as a boat lets the page move again, and the status line says so if your move comes again.
- The step buttons go from the west bank, through the slabs by letter and number, to the east bank. The S key follows that order.
- Every slab shows its name, clear of walkers, numerals and tags, even while someone stands on it.
- While a bridge number is bad or empty, the field says "Enter a whole number from 1 to 9999.", and "Set out" can't be pressed.

## What's proved

The proofs are about the code that works out the game. Three gaps apply to all of them:

- **The controls and the screen are only tested.** That includes that each button, key and tick box asks for the right thing, that the page steps when it should, and what's written and drawn.
- **Saving, loading and coming back are only tested.** If the browser won't store a game, the page says so, and a reload may then lose steps.
- **Not every hang or panic is ruled out.** Unless a line says otherwise, it's about the answer, provided that there is one. Building a bridge from its number is only tested, on every bridge.

**The rules,** for any ice and either side (walkers, web, ice and game):

- The four rules under "The rules". A step changes no other ice and moves nobody else, and one that's refused changes nothing.
- Each side has one walker of each weight, and everyone starts at home.
- Nobody stands on open water, or on a slab that's thinner than the total weight on it.
- A step is allowed just when it's that side's turn, the walker has a route and hasn't crossed, and one link leads to a place that can bear the walker along with those already there. The list of possible steps holds just those.
- No step leaves a slab with more to spare than it had, or takes back a walker who has crossed. A stranded walker stays stranded unless a boat moves it.
- A side moves twice running only if the other can't move. The game is over just when every walker has crossed or is stranded, and until then there's always a step to take.
- Every game ends within 546 steps, however it's played. Listing the steps or taking one never hangs or panics.

**What previews, the logbook and the picture are told** (outcome, captions, scene and pills):

- They're told just which slabs a step sets adrift, who's riding those, and who's newly stranded.
- A step counts as costly, which is what the red ring shows, just when it strands one of the mover's party or sets the mover adrift.
- A slab's numerals are its thickness and, if it has riders, that less their weight.
- The "stranded" tags are for just the stranded walkers, leaving out any in a boat. The "will drift" and "will strand" tags are for just what the previewed step would do.

**A crossing, or either leg of a match** (story and contest):

- It starts on the whole bridge of its water and number, whoever goes first. The side that's asked to open has the first turn if it can move. That it always can is only tested, on every bridge.
- It holds only allowed steps, whatever a save says. A save's steps are replayed as far as the first that isn't allowed.
- Who went first never changes during a game.
- Replaying what a game saves gives the same game back, with the same steps and the same side first. For a match, that includes both legs and whether it's practice.

**Undo** (story and contest):

- It's allowed just when you've stepped in this crossing or leg, unless the match is over.
- It never takes back the page's opening step.
- It removes your last step and all that followed, and nothing else. That's proved of the code that shortens the list of steps. That an allowed Undo runs this code, exactly once, is only tested.

**A match** (contest):

- Both legs have the same bridge and rival, and each side opens one.
- The return leg begins only once the first is over, and the first never changes after that. Nothing changes a match once its last step is taken.
- A side's total is exactly the weight that it has delivered in the two legs, and the larger total wins.
- A hint that's given or a step that's undone makes a match practice for good, but only in that tab. Taking a step, starting the return leg, and a hint or an Undo that does nothing never make it practice.

**The record** (record). These are proved of `store`, the function that saves a result:

- It saves only a match that's over and isn't practice, as won, tied or lost according to the totals.
- It looks for an earlier result first, and never replaces one that it can read. But if two tabs end a match on the same bridge and rival at almost the same moment, both may say "Added", and the later result may stand.
- It answers "practice" just for a practice match, and "already has" just when it found a result. Otherwise it answers "added" or "couldn't be saved", according to what the browser said.

Catching up after Back or Forward never calls the code that stores a result, and the code that keeps a tab's copy in local storage never writes to the record (session and handover).

The rest is only tested: that a match is handed to `store` at its last step, that no other code changes a result, that each water, number and rival has its own place in storage, and that results are read back and counted correctly.

**The page's player, and hints** (rival and outlook): the search always ends, and gives an allowed step unless the game is over.

**"Finish for me"** (rival): the page never picks a step of yours while one of its own walkers can move, and it always finds one when only you can move. That it waits for you to press the button, and hands the game back afterward, is only tested.

**A tap** (session) never takes a step other than the one that's already previewed. Telling a finger from a mouse, and that a second tap does take its step, are only tested.

## What's checked as it runs

- A save that can't be read, or has a number out of range, is passed over. A tab then opens its other copy, or the game that changed last, or else a fresh one.
- A saved return leg is dropped unless the first leg's steps reach its end. Opening a save never counts a result.
- A step that isn't allowed is refused by the story. If the session should ever try one, that handler panics and the game stays as it was.
- Outside the rules, an index or a sum that the compiler couldn't prove safe is guarded.

## What's only tested

- Random games agree with a separate model, which has its own rules for melting, drifting, stranding, turns, allowed steps and the score. Either side opens them, and they're played on numbered bridges, and on small, odd ones where rescues are common.
- Random matches, with either side first and with hints, Undo and reloads, agree with a model that adds up each leg's deliveries.
- Whole matches on the page, by mouse and by finger, and a return leg's first steps by the keys: the line, the cards, practice, reloads and the record. That includes two tabs that end together, a tab that missed another's result, full storage, a damaged game and a damaged record.
- The box, by mouse, keys and finger: the page's opening step at each skill, Undo, Cancel, the cards' buttons, a reload before, during and after that step, two tabs, an old save, and a whole match that the page goes first in.
- On all 29,997 bridges, the builder ends, both sides face the same ice, and no slab starts loose. Any one walker can cross, but not all six.
- Checksums pin all of those bridges as they were first published, and a save from the first version still opens as the same game. The checksums run as native code, and with `stet test --scripts` as JavaScript too.
- The page's player spoils a route when that pays, and wins more at a higher skill. Its search agrees with one that skips nothing, but is only a few steps deep, so neither it nor a hint is sure to be best.
- The dotted "safest route" follows links that bear the walker to the far bank. It trades a route's length against how thin its ice is, and a slow search finds none safer.
- In random games, each tag is at its own walker's feet, and covers no other tag, numeral or pointer. On a shared slab it's a sign: × for "stranded", and ! for "will strand".
- In those games, once a step has played out, each slab's name is clear of walkers, numerals, tags and the pointer, and each walker is inside the picture.
- In a few positions, the canvas writes the right names, numerals and tags in the right places. Its pixels show that they're visible, that 6, 7 and 8 differ, where slabs, links and walkers are, and which ring a step has.
- The page follows its story through any two of a step, Undo, a reload and a new crossing. Two tabs each follow their own.
- A tab shows the game that it last showed, after random returns by a reload, its address, Back and Forward, from this site and from another, with the back/forward cache on. There are tests too of a step that was under way, a duplicated tab, and storage that's full or blocked.
- After any two of a key, a move of the pointer and a hint, Enter takes no step but the one that's previewed.
- After any two of a tap, a hint, the S key and a move of the mouse, a tap takes the step that's in the status line, and only previews any other.
- A press from one thing in the picture to another does nothing, for each pair of eight things, and nor does a finger that slides over a slab's edge.
- Over a grid of points on each water, a bank is its snow and the water's edge beside it, and the sky is nothing.
- Pointing at each step leaves the page where it is, in five windows and from three scroll positions, with and without the focus on a step.
- What's in view on both sizes of phone, at the start on each water, at an end, and with the longest rows of buttons, in a crossing and in a match, and that "New crossing" fits both without scrolling. No card covers ice at eight sizes from 320 to 1920 wide.
- The status line's width, and that nothing spills sideways, in play, at both of a match's cards and in "New crossing", at four font sizes in eight windows.
- The previews, the logbook's words, the score, the keys, the buttons' order, bad bridge numbers and saving.

The scenery and the ring along a bank were checked only by eye, and nobody has listened to the sound. That the choices in "New crossing" fit was checked by eye too, and a test only counts their characters. The fullest record, of 89,991 results, was tried by hand, and opened in about 1.5 seconds. Touch has been tried only with Chromium's simulated fingers.

## The code

It's all in site/src.

| Part | Files |
|-|-|
| The rules | web, ice, walkers, game, game_lemmas, contest |
| Bridges, and the page's player | bridge, outlook, rival |
| What a step did, and its words | outcome, words, captions |
| Where things are, and how they move | stage, spots, motion, scene, pills |
| Drawing | picture, scenery, floes, figures, marks, pen |
| State | story, session, handover, record, presses, sound |
| Views | app, board, panels, chooser, ending, guide |

The page uses Stet's look, icons, dialog and shortcuts. It leaves out extra/undo, since the list of steps that's logged and saved is already the history. It leaves out toasts and tooltips too, since previews and refusals share one status line, which never covers the ice. The record is three sentences, so it doesn't use extra/data_table. It's kept with `Storage`, a key for each result, since one `storage.slot` can lose a result when two tabs save together, and `storage.records` can't say at once whether it saved.
