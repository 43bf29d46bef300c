# The Thinning Ice Bridge

A game against the page, drawn on a canvas. Two parties cross a web of ice slabs in opposite directions, and every step melts ice that both of them need. Each has a Scout, a Porter and a Hauler, who weigh 1, 2 and 3. The side that delivers the most weight wins, and there's never enough ice for everyone.

Pick one of your orange walkers, and then a ringed slab. Point at a slab first to see what the step would melt, set adrift or strand. The buttons below the picture do the same, and the page lists its keys. **New crossing** offers three waters, three rivals and numbered bridges. There are hints and Undo, and a game outlasts a reload.

It's written in Stet, whose pages are experimental. It has been tried only in Chromium.

    stet run --watch    # serves the page, and needs Node 22.15 or later
    stet prove          # proves the claims
    stet test           # runs the tests, some of them in Chromium
    stet release        # writes the site to site/dist

## The rules

1. Leaving a slab melts it by exactly the walker's weight. Ice never grows back.
2. A slab drifts away when no chain of ice joins it to either bank, and only then. A boat takes its riders back to their own bank.
3. A walker is stranded when no remaining route to the far bank can bear that weight, and only then.
4. The most weight delivered wins.

SPEC.md leaves the rest open, and this is what was decided:

- A turn is one step by one walker, and you go first. There's no passing, but a side that can't move is skipped. The game ends when neither can, and equal weights tie.
- Walkers may share a slab that's at least as thick as their total weight. What its riders will melt is already spoken for, so a route counts only the ice that's to spare.
- A walker may step backward, even onto its own bank. One that has crossed stays there.
- A stranded walker stays put. If its slab then drifts, it goes home, and walks again if there's a route from there.
- Each tab plays its own game, and the one that changed last is kept.

## What's proved

These hold for every bridge and every step, whichever side takes it. The claims are in web.stet, ice.stet and game.stet.

- The four rules above. A step changes no other ice and moves nobody else, and one that's refused changes nothing.
- The search behind drifting and stranding finds a place if, and only if, some chain leads to it.
- Nobody stands on open water, or on a slab that's too thin for all who are on it.
- A slab never has more to spare than it had, so waiting can't open a route for a stranded walker.
- A walker who has crossed is never taken back.
- A side moves twice running only if the other can't move. The game is over just when nobody is walking, and until then there's always a step to take.

The proofs are about calls that return. They take as given the short definitions of a slab's load and of an allowed step, which are only tested.

## What's only tested

- Whole games end, and agree step by step with a separate model of the rules. The steps that are offered are the ones allowed.
- Both sides face the same bridge. Any one walker can cross a new one, but not all six.
- The page's player keeps to the rules, spoils a route when that pays, and wins more at a higher skill. It's a search a few steps deep, so neither it nor a hint is sure to be best.
- The dotted "safest route", which trades a route's length against how thin its ice is.
- What the page shows and does: the canvas's slabs, links and walkers, the previews, the logbook, the score, Undo and saving.

The numerals and tags on the canvas were checked only by eye, and nobody has listened to the sound.

## The code

It's all in site/src.

| Part | Files |
|-|-|
| The rules | web, ice, walkers, game |
| Bridges, and the page's player | bridge, outlook, rival |
| What a step did, and its words | outcome, words |
| Where things are, and how they move | stage, spots, motion |
| Drawing | picture, scenery, floes, figures, marks, pen |
| State | session, sound |
| Views | app, board, panels, chooser, ending, guide |

The page uses Stet's look, icons, dialog and shortcuts. It leaves out extra/undo, since the list of steps that's logged and saved is already the history. It leaves out toasts and tooltips too, since previews and refusals share one status line, which never covers the ice.
