/* In a narrow window, style.css makes this a row. */
ol { display: grid; gap: .65rem; margin: 0; padding: 0; list-style: none }

.slip {
  position: relative;
  margin: 0;
  padding: .5rem .7rem .6rem;
  background: #e6dabb;
  rotate: -.5deg;
  transition: background .2s, translate .2s, rotate .2s;
}
.slip:nth-child(even) { rotate: .5deg }
.slip:hover { background: var(--paper) }
.slip.selected { background: var(--white-paper); rotate: 0deg; outline: 3px solid var(--brass) }

header { display: flex; flex-wrap: wrap; align-items: baseline; gap: 0 .5rem; font-size: .75rem; color: var(--faded-ink) }
header button { font-weight: 700; letter-spacing: .08em; text-transform: uppercase; cursor: pointer }
/* The whole slip is the button's target. */
header button::after { content: ""; position: absolute; inset: 0 }
/* It's a label on the slip's top edge, and takes no room, since a mark makes it come and go. */
.verdict {
  position: absolute;
  top: -.5rem;
  left: 50%;
  translate: -50%;
  padding: 0 .5rem;
  border-radius: .5rem;
  background: var(--moss);
  color: #fff;
  font-weight: 700;
  line-height: 1rem;
  white-space: nowrap;
  pointer-events: none;
}
.verdict.clash { background: var(--iron) }
.date { white-space: nowrap; margin-left: auto; font: italic .85rem var(--font-heading) }

p { margin: .15rem 0 .4rem; font: 1rem/1.35 var(--font-heading) }
.guide { margin: .9rem .2rem 0; color: var(--faded-chalk); font-size: .92rem; font-style: italic }
.letter {
  display: inline-block;
  width: 1.3rem;
  border-radius: 50%;
  background: var(--iron);
  color: #fff;
  font: 700 .8rem/1.3rem var(--font-sans);
  text-align: center;
}
.went-dry { color: var(--parched) }
.stayed-wet { color: var(--deep-water) }

.ways { display: flex; flex-wrap: wrap; gap: .25rem }
.way {
  min-width: 2.4rem;
  padding: 0 .45rem;
  border: 1px solid var(--faded-ink);
  border-radius: 1rem;
  font: 700 .8rem/1.4rem var(--font-sans);
  text-align: center;
  word-spacing: -.1em;
}
.found { position: relative; display: flex; border-radius: 1rem; animation: jot .35s }
button.way { border-radius: 1rem 0 0 1rem; background: var(--white-paper); white-space: nowrap; cursor: pointer }
.struck .way { background: var(--ruled-out); color: var(--faded-ink); text-decoration: line-through }
button.way[aria-current=true] { background: var(--moss); border-color: var(--moss); color: #fff }
.strike {
  display: grid;
  place-items: center;
  width: 1.75rem;
  padding: 0;
  border: 1px solid var(--faded-ink);
  border-left: 0;
  border-radius: 0 1rem 1rem 0;
  background: var(--buff);
  font-size: .8rem;
  cursor: pointer;
  touch-action: manipulation;
}
.strike[aria-disabled=true] { color: #a89b80; cursor: default }
.found.hinted { outline: 3px dashed var(--iron) }
.unfound { border-style: dashed; color: var(--faded-ink); font-weight: 400 }
@keyframes jot { from { scale: 1.5; opacity: 0 } }

/* It's as wide without a count as with one, so that pressing it doesn't move it. */
.cross-off { position: relative; width: 5.6rem; min-height: 0; margin-left: auto; padding: 0; font-size: .8rem; line-height: 1.5rem }
.cross-off:disabled { box-shadow: inset 0 0 0 1px var(--faded-ink) }

@media (prefers-reduced-motion: reduce) {
  .found { animation: none }
}
