# Reviews

## 2027-01-08, of bbc5ec6

**No bug was found.**

### What was tried

All of it was on the built page, in Chromium.

- 207 random games, by mouse at 1280×900 and by finger at 375×667 and 390×800. They covered every water and rival, crossings and matches, either side first, hints, Undo, "Finish for me", 42 rescues and 295 reloads. In all 4,824 positions, the ice, the walkers, the turn, the step buttons, the totals and the record agreed with a model written for this review, which took only the starting bridges from the program. On both phones, all that should be in view was.
- Doing things twice: quick double taps on a slab and on a step button, and double clicks on "Set out" and "Play the return leg".
- H and U while "New crossing" is open, H with each modifier key, and the keys after Undo is disabled under the focus. None gave help by accident or left the keys dead.
- 17 bridge numbers, most of them odd, such as `1,000`, `４５`, `45.0`, `0045` and one of 20 digits.
- Saves that were cut short or impossible, storage that was full, blocked or cleared from another tab, the Back button after another tab had counted a result, and two tabs ending one match 0 to 1,000 ms apart.
- Ruthless and hints on The Strait, with the processor slowed four times. The longest pause was 0.6 seconds.

### For the owner to decide

Each of these was seen. None counts as a bug, since it's a known limit, comes with a warning, or is more than was asked for.

1. **Help in a second tab doesn't make a match practice.** Set out on a match of The Narrows, No. 45, against Wily. Open a new tab, take a hint there, and close it. Play the match out in the first tab, and its card says "Added to your record." README.md allows this, but it also says that the record holds only matches "played without help".
2. **When storage fails, a reload can lose steps.** The page does say "Your changes couldn't be saved on this device."
   - With site data blocked, a reload drops the game and opens a fresh page.
   - With only the tab's session storage full, set out with the page first, step the Hauler to A1 and reload. The logbook goes from 3 entries back to 1, though a new tab shows all 3. In a match, that takes a step back without making it practice.
   - With only local storage full, a reload keeps the game, and a new tab opens an older position.
3. **Clicking "Play the return leg" twice, slowly, takes a step.** At 900×900, lose the first leg of that match with the page first (the Hauler to A1, and the Porter to A2 and B2). Click the button twice, 0.6 seconds apart. "To A2" has taken its place, so the Hauler steps there, and undoing that would make the match practice. A quick double click takes no step, and a second tap only previews it.
4. **A phone on its side can't show the picture and the status line together.** The status line starts 488 pixels down at 667×375, and 699 down at 844×390. So a tap's preview sentence or a refusal is out of view. Only upright phones are promised.
5. **Two tabs that end the same match together can both say "Added to your record."** Only one result is kept, and it can be the later. README.md names this gap. It happened when both tabs were held busy on purpose, even 100 ms apart, and never in 11 tries by ordinary clicks.
6. **The version before "The page goes first" opens a game that the page began as that bridge with no steps,** and says nothing. That matters only after a rollback.

### What's called proved

Three slips were planted in a scratch copy, and all 139 claims still held. The committed code has none of them. README.md now says that these parts aren't proved.

- `Contest.undo` reported a step and took nothing back.
- `record.enter` wrote "won" over the result after every match, even a practice one.
- The page played your side as soon as it couldn't move, without "Finish for me" being pressed.

## 2027-01-08, a second review, of f949498

**Two bugs were found.** Both were seen on the released page, in Chromium at 1280×900.

### 1. The Back button can rewind a tab's game, and get a hinted match into the record

1. Set out on a match of The Narrows, No. 45, against Wily, with the box unticked. Step the Hauler to A1, and wait for the page's step.
2. In the same tab, go to any other page. Come back by entering the game's address, as a bookmark or a link would.
3. Step the Porter to A2 and B2, and press Hint. The logbook has 6 entries, and the match's line ends in "Practice".
4. Press the browser's Back button twice, which brings you to the game again.
5. Finish the leg, with the Porter on to C2, D1, E2 and the east bank. In the return leg, step the Hauler to A1, and the Porter to A2 and B2.

**The right answer.** Step 4 shows the 6 entries and "Practice", and the last card says "Practice, so it isn't in your record." README.md says that a hint makes a match practice for good, and that the record holds only matches played without help. Its exception is for a second tab, and this is one tab. With Chromium's back/forward cache turned off, the page gives this answer.

**What it did.** Step 4 showed 2 entries and no "Practice", with no warning, so A2 and B2 had to be taken again. The last card said "Added to your record.", and the record read "Wily: 0 won, 1 tied, 0 lost". That result stands for good.

**A whole game can be lost this way,** which was seen at 375×667. Open a fresh page, leave, and come back by its address. Set out on that match with the box ticked, step the Hauler to A1, and press Back twice. The page shows The Strait, No. 373, with you to go first. Take a step there, and the match is gone from a reload and from a new tab.

**A reload can then change who went first.** If you reload straight after going Back, The Strait gives way to the later game, which the page opened.

### 2. Dragging one walker to a slab moves a different walker

Set out on the same match. With the mouse, press on your Porter in the picture, drag to A2, and let go.

**The right answer.** The Porter is picked, or steps to A2, or nothing happens. Dragging isn't promised, but a click at that spot picks the Porter, and nobody who drags the Porter means to move the Hauler.

**What it did.** "Your Hauler steps to A2.", and the page replied. The only sign beforehand is the usual preview, once the pointer is over the slab. Taking the step back makes the match practice.

### What else was tried

- Saves made by three earlier versions, opened by this one and again after a browser restart. A tab that was closed straight after a hint, crashed or frozen. Leaving the page and pressing Back once. Nothing was lost.
- Undo, a reload and a new crossing during "Finish for me". The dialog opened during the page's step, and single and double clicks on its backdrop over a ringed slab.
- Enter held down, Space, a capital S, the number pad, and the middle and right buttons. A long press, a swipe, two fingers and turning the phone, around a tap's preview. None took an unwanted step.
- The longest rows of step buttons on both promised phones, and all three cards at 46 widths from 690 to 3840, with a mouse and with touch. No card covered a slab.
- 18,000 games by the rules and the page's player, built as native code. "Finish for me" was compared with a search for the most weight that could be delivered.
- A crossing with the sound on gave no errors, though nobody listened. After 45 rounds of a step, Undo and the dialog, memory had grown by less than 1 MB.

### For the owner to decide

1. **A click on the sky above a bank is a step onto that bank.** In that match, step the Hauler to A1, and then click the sky at the picture's top left. The Hauler steps back to the west bank and is stranded. Pointing there does preview it.
2. **"Finish for me" can miss weight, and only README.md says so.** It's rare. In 10,487 finishes it missed once outright, and 17 more times where the better route that was found would have let the page move again. On The Strait, No. 140, against Gentle, play Porter A1, Hauler A2, Porter to the west bank, Porter A4, Porter A3, Scout A1, Porter A4 and Scout A2. It finishes 2 to 0, and 3 to 0 can be had by hand.
3. **In a short window, pointing at a slab can scroll the page.** At 1366×500, press S, scroll back to the top, and point at another ringed slab. The page jumps 347 pixels under the mouse.
4. **Very large text squeezes the status line.** With the browser's font size at 24 and a window 1024 wide, it has about a word to a line, and the page scrolls sideways.
