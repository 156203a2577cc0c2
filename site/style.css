@import "stet/look";

@palette { color: #1d5f8a; gray: warm }

/* The page is a pump house: dark green paint, with papers pinned up on it. */
:root {
  --font-heading: "Iowan Old Style", "Palatino Linotype", Palatino, Georgia, "Liberation Serif", serif;
  --radius: 6px;
  --paint: #17302f;
  --chalk: #f1ead8;
  --faded-chalk: #b9c9c0;
  --paper: #f6eed9;
  --white-paper: #fffaf0;
  --buff: #e4d6b2;
  --dark-buff: #d8c89e;
  --ruled-out: #ddd5c4;
  --faint-line: #d9c9a3;
  --ink: #2b241c;
  --faded-ink: #6b5e4a;
  --water: #4aa8e0;
  --deep-water: #1d5f8a;
  --foam: #d8f1ff;
  --parched: #8a4a12;
  --iron: #b5352a;
  --brass: #e0b552;
  --highlight: #ffe27a;
  --moss: #2f6b3a;
  --pinned: 0 1px 2px #0006, 0 6px 18px #0004;
}

body {
  background: radial-gradient(ellipse at 50% 0, #27504c, transparent 75%) no-repeat var(--paint);
  min-height: 100dvh;
}

.room { background: none }
.paper { background: var(--paper); color: var(--ink); border-radius: 4px; box-shadow: var(--pinned) }
.paper button.small:not(.primary, .ghost) { background: var(--buff); color: var(--ink) }
.paper button.small:not(.primary, :disabled):hover { background: var(--dark-buff) }

/* A mark mustn't change the size of anything, or the page would move under the player's finger. So
   words that a mark can change are overlaid on a blank, which takes the room of their longest form.
   They may shift within that room, and the browser mustn't scroll to follow them. */
.overlaid { display: grid; grid-template-columns: minmax(0, 1fr); overflow-anchor: none }
.overlaid > * { grid-area: 1 / 1 }
.overlaid > :not(:first-child), [data-room-for] { visibility: hidden }
[data-room-for]::after { content: attr(data-room-for) }

/* The question that Clear asks. */
dialog:has(.confirm-buttons) { background: var(--paper); color: var(--ink) }
dialog:has(.confirm-buttons) h2 { font: 700 1.3rem var(--font-heading) }
.confirm-buttons button:not(.danger) { background: var(--buff); color: var(--ink) }
.confirm-buttons button:not(.danger):hover { background: var(--dark-buff) }

.desk {
  display: grid;
  grid-template: "notes map grid" / minmax(15rem, 1fr) minmax(0, 2.25fr) minmax(18rem, 1.15fr);
  align-items: start;
  gap: 1rem 1.25rem;
  max-width: 100rem;
  margin: 0 auto;
  padding: 0 1.25rem 1rem;
}
.desk-notes { grid-area: notes; min-width: 0 }
.desk-grid { grid-area: grid; outline: none }
.desk-map { grid-area: map; container-type: inline-size }
.desk-grid, .desk-map { display: grid; grid-template-columns: minmax(0, 1fr); gap: .75rem }
:is(.desk-notes, .desk-grid) h2 { margin: 0 0 .5rem; color: var(--chalk); font: italic 1.1rem/1.5rem var(--font-heading) }

/* Three columns need a width of 68.75em, which is in ems since they grow with the browser's font
   size. A media query can't use a variable, so every rule that goes by that width is in the two
   blocks below. If you change it, change `while_notes_are_a_row` in notes.stet too, and the widths
   that test/large_text.py and foreman.tests try. */
@media (width < 68.75em) {
  .desk { grid-template: "map" "notes" "grid" / minmax(0, 1fr); max-width: 48rem; padding-inline: .75rem }

  /* The notes are a row that scrolls, just under the map. */
  #notes { grid-auto-flow: column; grid-auto-columns: min(17rem, 78vw); overflow-x: auto; margin: -.5rem -.75rem; padding: .5rem .75rem }

  @media (width >= 50em) {
    .desk { grid-template: "map grid" "notes notes" / minmax(0, 1fr) 18rem; max-width: none }
  }
}

@media (width >= 68.75em) {
  #map { max-height: max(22rem, 100dvh - 21.5rem) }

  /* A long column of notes scrolls past the map and the grid. */
  @media (height >= 40em) {
    .desk-map, .desk-grid { position: sticky; top: .75rem }

    /* Scrolling the page doesn't move a stuck column, so one that's too tall has to scroll by itself
       to show the ending or a hint. The padding leaves room for the cards' shadows. */
    .desk-grid:has(.ending, .has-spoken) {
      max-height: calc(100dvh - .75rem);
      overflow-y: auto;
      scrollbar-width: thin;
      margin: 0 -1rem -1rem;
      padding: 0 1rem 1rem;
    }
  }
}
