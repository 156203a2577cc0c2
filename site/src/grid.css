h2 { display: flex; justify-content: space-between; align-items: baseline; white-space: nowrap }
h2 small { color: var(--faded-chalk); font: .8rem var(--font-sans) }
.pad { display: grid; gap: .6rem; padding: .6rem .9rem .9rem .6rem }

table { width: 100%; max-width: 26rem; margin: 0 auto; table-layout: fixed; border-collapse: collapse }
caption { padding: 0 0 .4rem; caption-side: top; color: var(--faded-ink); font: italic .9rem var(--font-heading); text-align: center }
th, td { padding: 0; border: 0; background: none; text-align: center; vertical-align: middle }
tr { background: none }
thead td { width: 2rem }
thead th { padding-bottom: .3rem }
th span {
  display: inline-block;
  width: 1.5rem;
  max-width: 100%;
  border-radius: 50%;
  color: var(--ink);
  font: 700 .85rem/1.5rem var(--font-sans);
}
th.lit span, tr.lit th span { background: var(--iron); color: #fff }

/* The selected note lights its handles' rows, and the map lights its closed valves' columns. */
tbody td { border: 1px solid #b3a482; background: var(--white-paper) }
tr.lit td, td.lit { background: #fbeec2 }
tr.lit td.lit { background: #f5d777 }

.square {
  display: grid;
  place-items: center;
  width: 100%;
  min-height: 0;
  aspect-ratio: 1;
  padding: 0;
  border-radius: 0;
  font-size: calc(.6rem + 4rem / var(--squares));
  line-height: 1;
  cursor: pointer;
  touch-action: manipulation;
  user-select: none;
}
.square:focus-visible { outline: 3px solid var(--ink); outline-offset: -3px }
.crossed { color: #8c4a3c }
.implied { color: var(--faded-ink) }
.crossed, .implied { background: var(--ruled-out) }
.matched { background: var(--deep-water); color: #fff; font-weight: 700 }

.hinted { outline: 3px dashed var(--iron); outline-offset: -4px }

@media (hover: hover) {
  .square:hover { box-shadow: inset 0 0 0 2px var(--faded-ink) }
}

.key { margin: 0; color: var(--faded-ink); font-size: .8rem; text-align: center }
.tools { display: flex; flex-wrap: wrap; justify-content: center; gap: .4rem }
