# Reviews

## 2027-01-08, of bbc5ec6

**No bug was found.**

### What was tried

All of it was on the built page, in Chromium.

- 207 random games, by mouse at 1280×900 and by finger at 375×667 and 390×800. They covered every water and rival, crossings and matches, either side first, hints, Undo, "Finish for me", 42 rescues and 295 reloads. In all 4,824 positions, the ice, the walkers, the turn, the step buttons, the totals and the record agreed with a model written for this review, which took only the starting bridges from the program. On both phones, all that should be in view was.
- Doing things twice: quick double taps on a slab and on a step button, and double clicks on "Set out" and "Play the return leg".
- H and U while "New crossing" is open, H with each modifier key, and the keys after Undo is disabled under the focus. None gave help by accident or left the keys dead.
- 17 bridge numbers, most of them odd, such as `1,000`, `４５`, `45.0`, `0045` and one of 20 digits.
- Saves that were cut short or impossible, storage that was full, blocked or cleared from another tab, the Back button after another tab had counted a result, and two tabs ending one match 0 to 1,000 ms apart.
- Ruthless and hints on The Strait, with the processor slowed four times. The longest pause was 0.6 seconds.

### For the owner to decide

Each of these was seen. None counts as a bug, since it's a known limit, comes with a warning, or is more than was asked for.

1. **Help in a second tab doesn't make a match practice.** Set out on a match of The Narrows, No. 45, against Wily. Open a new tab, take a hint there, and close it. Play the match out in the first tab, and its card says "Added to your record." README.md allows this, but it also says that the record holds only matches "played without help".
2. **When storage fails, a reload can lose steps.** The page does say "Your changes couldn't be saved on this device."
   - With site data blocked, a reload drops the game and opens a fresh page.
   - With only the tab's session storage full, set out with the page first, step the Hauler to A1 and reload. The logbook goes from 3 entries back to 1, though a new tab shows all 3. In a match, that takes a step back without making it practice.
   - With only local storage full, a reload keeps the game, and a new tab opens an older position.
3. **Clicking "Play the return leg" twice, slowly, takes a step.** At 900×900, lose the first leg of that match with the page first (the Hauler to A1, and the Porter to A2 and B2). Click the button twice, 0.6 seconds apart. "To A2" has taken its place, so the Hauler steps there, and undoing that would make the match practice. A quick double click takes no step, and a second tap only previews it.
4. **A phone on its side can't show the picture and the status line together.** The status line starts 488 pixels down at 667×375, and 699 down at 844×390. So a tap's preview sentence or a refusal is out of view. Only upright phones are promised.
5. **Two tabs that end the same match together can both say "Added to your record."** Only one result is kept, and it can be the later. README.md names this gap. It happened when both tabs were held busy on purpose, even 100 ms apart, and never in 11 tries by ordinary clicks.
6. **The version before "The page goes first" opens a game that the page began as that bridge with no steps,** and says nothing. That matters only after a rollback.

### What's called proved

Three slips were planted in a scratch copy, and all 139 claims still held. The committed code has none of them. README.md now says that these parts aren't proved.

- `Contest.undo` reported a step and took nothing back.
- `record.enter` wrote "won" over the result after every match, even a practice one.
- The page played your side as soon as it couldn't move, without "Finish for me" being pressed.
