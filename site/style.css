/* Each part of the page has its rules, and then those for a phone, which is a window up to 700px
   wide. board.stet turns the picture upright at the same width. On a phone, the tools, the whole
   picture, the steps and the status line share the first screen. */

@import "stet/look";

@palette { color: #58c4e8 }

:root {
  color-scheme: dark;
  --background: light-dark(white, #060d1c);
  --card: light-dark(white, #0e1c33);
  --popover: light-dark(white, #0e1c33);
  --secondary: light-dark(white, #1b3050);
  --muted: light-dark(white, #14253f);
  --accent: light-dark(white, #1b3050);
  --border: #22385a;
  --text-soft: #c9dcf0;
  --text-dim: #a5bad3;
  --west: #ff9d42;
  --east: #b592ff;
  --font-heading: "Iowan Old Style", Palatino, Georgia, serif;
}

h2 { margin: 0; font-size: 1.1rem }
p { margin: 0 }

.west { --side: var(--west) }
.east { --side: var(--east) }

/* The page. */

/* The width is limited by the height too, so that the bridge and its controls share one screen. */
main {
  container-type: inline-size;
  display: grid;
  grid-template-columns: minmax(0, 1fr);
  align-content: start;
  gap: 12px;
  width: min(100%, max(980px, 200dvh - 470px));
  margin: 0 auto;
  padding: 12px 12px 48px;

  /* A quick second tap takes a step, so it mustn't zoom. */
  touch-action: manipulation;
}

.controls > section, .notes > section { padding: 10px 14px; border-radius: 14px; background: var(--card) }

/* A row of buttons, on a card or in the turn. */
.choices { display: flex; flex-wrap: wrap; align-items: center; justify-content: center; gap: 6px; min-height: 2rem }

@media (max-width: 700px) {
  main { gap: 4px; max-width: 480px; padding: 4px 4px 48px }
}

/* The masthead, and a match's line. */

.masthead { display: flex; flex-wrap: wrap; align-items: baseline; gap: 2px 16px }
h1 { margin: 0; font-size: 1.6rem; color: #e6f6ff }
.setup { color: var(--text-dim) }
.tools { display: flex; flex-wrap: wrap; align-self: center; gap: 4px; margin-left: auto }
.standing { margin: -8px 0 -4px; font-weight: 600; color: var(--text-soft) }

@media (max-width: 700px) {
  /* The title keeps to one line in any font, since a second would push the status line down. */
  h1 { overflow: hidden; font-size: 0.875rem; text-overflow: ellipsis; white-space: nowrap }
  .masthead { display: grid; grid-template-columns: minmax(0, 1fr) auto; gap: 0 4px; padding-left: 4px }
  .setup { grid-row: 2; font-size: 0.7rem; line-height: 1.1 }
  .tools { grid-area: 1 / 2 / 3; flex-wrap: nowrap; gap: 0 }
  .tools button { flex-direction: column; gap: 0; min-width: 36px; height: 42px; padding: 0 4px; font-size: 0.7rem }

  /* A match's line takes most of its room from the gaps above the picture. */
  main:has(.standing) { padding-top: 1px }
  .standing { margin: -5px 0 -3px; padding-left: 4px; font-size: 0.75rem; line-height: 0.875rem }
}

/* The picture. */

.board { position: relative; container-type: inline-size; -webkit-tap-highlight-color: transparent }
canvas { display: block; width: 100%; border-radius: 14px }
.pointing { cursor: pointer }

/* The picture gets the height that the rest of the first screen leaves, at the usual text size. */
@media (max-width: 700px) {
  .board {
    /* The page's padding (4), the masthead (42), a gap (4), and 2 to spare. */
    --above: 52px;

    /* A gap (4), and the turn: its heading (30), its buttons (36), three lines of the status line
       (60), and its padding and gaps (8). */
    --below: 138px;

    /* The upright stage is 560 by 720. */
    width: min(100%, max(280px, (100svh - var(--above) - var(--below)) * 560 / 720));
    justify-self: center;
  }

  /* The page's padding (1), the masthead (42), and a match's line (14), which fills its gaps. */
  main:has(.standing) .board { --above: 57px }
}

/* The card at the end of a crossing or a leg. */

.ending {
  margin-top: 12px;
  padding: 8px 24px 12px;
  border: 1px solid #6dffbe60;
  border-radius: 14px;
  background: #0e1c33e6;
  text-align: center;
}

.ending h2 { margin-bottom: 6px; font-size: 1.7rem }

/* A match's last card says more, so its buttons go beside its words to keep it as short. */
.decided { display: flex; align-items: center; justify-content: center; gap: 24px; padding-block: 6px; text-align: left }
.decided h2 { margin: 0; font-size: 1.4rem }
.decided p { line-height: 1.3; color: var(--text-soft) }
.decided .choices { display: grid; flex: none; gap: 4px }

/* A card is below the picture, unless the picture's sky is tall enough to hold it. */
@container (min-width: 59rem) {
  .ending { position: absolute; inset: 10px 0 auto; width: fit-content; margin: auto; box-shadow: 0 0 48px #6dffbe40 }
}

@media (max-width: 700px) {
  .ending { margin-top: 4px; padding: 2px 0 4px }
  .ending h2 { margin-bottom: 2px; font-size: 1.1rem }
  .decided { justify-content: space-between; gap: 4px; margin-top: 2px; padding: 1px 4px 1px 8px }
  .decided h2 { margin: 0; font-size: 0.85rem }
  .decided p { font-size: 0.72rem; line-height: 1.15 }
  .decided .choices { gap: 2px }
  .decided button { height: 32px; min-height: 0; padding-inline: 5px; font-size: 0.72rem }
}

/* The controls. The parties are below the turn, or on either side of it if there's room. */

.controls { display: grid; grid-template-columns: 1fr 1fr; gap: 12px }
.controls > .turn { grid-area: 1 / 1 / 2 / -1 }

/* The parties grow with the text, so it takes room both in pixels and in rems. */
@media (width > 960px) {
  @container (width > 57rem) {
    .controls { grid-template-columns: 19rem 1fr 19rem }
    .controls > .turn { grid-area: auto }
  }
}

@media (max-width: 700px) {
  .controls { grid-template-columns: minmax(0, 1fr); gap: 4px }
}

/* The parties. */

/* Where the parties are below the status line, the browser would scroll to hold them still as a
   preview grows. */
.party { overflow-anchor: none }

.party header { display: flex; align-items: baseline; justify-content: space-between }
.party h2 { color: var(--side) }
.party header p { font-size: 0.8rem; color: var(--text-dim) }
.score { font-size: 1.5rem; color: var(--foreground) }

.walkers { display: grid; grid-template-columns: repeat(3, 1fr); gap: 6px; margin-top: 4px }

.walker {
  display: grid;
  justify-content: center;
  justify-items: center;
  gap: 0;
  padding: 8px 2px 6px;
  border: 1px solid var(--border);
  border-radius: 10px;
  line-height: 1.35;
}

.walker small { color: var(--text-dim) }
.walker[aria-pressed="true"] { border-color: var(--side); background: #ff9d4220 }
.walker.stranded .weight { background: #7c8aa0 }
.walker.stranded small { color: #ff8d96 }
.walker.delivered small { color: #6dffbe }

.weight {
  width: 1.6rem;
  border-radius: 50%;
  background: var(--side);
  color: #0a1428;
  font-weight: 700;
  line-height: 1.6rem;
  text-align: center;
}

/* The turn: its heading, the step buttons and the status line. */

.turn { display: grid; align-content: start; gap: 6px; outline: none; text-align: center }
.prompt { min-height: 3lh; color: var(--text-soft) }
.choice { border: 1px solid var(--west) }
.choice:active { transform: none; scale: none }
.choice.costly { border: 1px dashed #ff5d6c }

@media (max-width: 700px) {
  .controls > .turn { position: relative; gap: 2px; padding: 2px 6px }
  .turn h2 { font-size: 1rem; line-height: 30px }
  .turn .choices { gap: 4px; min-height: 36px }
  .choice { padding-inline: 6px }
  .finish { position: absolute; top: 2px; right: 6px; height: 30px; min-height: 0 }
  .prompt { font-size: 0.875rem; line-height: 1.25rem }

  /* Large text leaves no room beside the heading. */
  @container (max-width: 17rem) {
    .finish { position: static }
  }

  /* A card takes the place of the heading and the buttons. */
  main:has(.ending) .turn > :not(.prompt) { display: none }
}

/* The record, the logbook and the rules. */

.notes { display: grid; grid-template: auto 1fr / 1fr 1fr; gap: 12px; color: var(--text-soft) }
.notes h2 { margin: 4px 0 8px }
.record ul { margin: 0; padding: 0; list-style: none }
.logbook ol { max-height: 22rem; margin: 0; padding-left: 2.2rem; overflow-y: auto }
.guide { grid-area: 1 / 2 / 3 }
.guide ul { display: grid; gap: 6px; margin: 0 0 8px; padding-left: 1.1rem }
.guide b { color: var(--foreground) }
.logbook li::marker { color: var(--side); font-weight: 700 }

@media (max-width: 700px) {
  .notes { grid-template: none / minmax(0, 1fr); gap: 4px }
  .guide { grid-area: auto }
}

/* "New crossing", which has Stet's own look except on a phone. */

@media (max-width: 700px) {
  /* The whole dialog fits a short phone, and the tick box's row is tall enough for a finger. */
  dialog { padding-inline: 16px }
  dialog form { gap: 10px }
  label:has([type="checkbox"]) { padding-block: 11px }
}
