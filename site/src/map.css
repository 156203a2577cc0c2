/* In a wide window, style.css limits its height. */
.map { display: block; width: 100%; overflow: visible; user-select: none; -webkit-tap-highlight-color: transparent }
section, .map { scroll-margin: .75rem }
section h2 { margin: 0; padding: .5rem 1rem 0; color: var(--faded-ink); font: 700 .8rem var(--font-heading); letter-spacing: .16em; text-align: center; text-transform: uppercase }
text { text-anchor: middle; font-family: var(--font-heading) }
path { stroke-linejoin: round; stroke-linecap: round }

.contours { fill: none; stroke: var(--faint-line); stroke-width: 1.2; stroke-dasharray: 1 5 }
.tree { fill: #c3cf9d; stroke: #8a9a68; stroke-width: 1.3 }
.garden { fill: #cfdcab; opacity: .75; transition: fill .6s }
.garden.dry { fill: #e8c88e }

.casing { stroke: var(--ink); stroke-width: 12 }
.bore { stroke: var(--water); stroke-width: 8.5; transition: stroke .35s }
.bore.dry { stroke: var(--paper) }
.joint { fill: var(--water); stroke: var(--ink); stroke-width: 2; transition: fill .35s }
.joint.dry { fill: var(--paper) }
.current { stroke: var(--foam); stroke-width: 2.5; stroke-dasharray: 5 19; animation: run 1.1s linear infinite }
.current.backward { animation-direction: reverse }
@keyframes run { to { stroke-dashoffset: -24 } }

.lake { fill: var(--water); stroke: var(--ink); stroke-width: 2 }
.ripples { fill: none; stroke: var(--foam); stroke-width: 1.6 }
.reservoir text { fill: #0c2c42; font-size: 16px; font-style: italic; font-weight: 700 }

.house path, .plate { stroke: var(--ink); stroke-width: 1.6; transition: fill .5s }
.walls { fill: var(--white-paper) }
.roof { fill: #c4623f }
:is(.chapel, .manor, .forge) .roof { fill: #66798a }
:is(.inn, .mill) .roof { fill: #d3a344 }
.openings { fill: #8fcdf0 }
.lines { fill: none }
.plate { fill: var(--deep-water) }
.house text { fill: #fff; font-size: 15px; font-weight: 700 }
.house.dry :is(.walls, .roof) { fill: #e4d3b0 }
.house.dry .openings { fill: #7a6848 }
.house.dry .plate { fill: var(--paper); stroke-dasharray: 4 3 }
.house.dry text { fill: var(--parched); font-style: italic }

.house .tag path { fill: var(--highlight); filter: drop-shadow(0 2px 1px #0004); transition: fill .3s }
.house .tag text { fill: var(--ink); font: 700 14px var(--font-sans) }
.house .tag.met path { fill: var(--moss) }
.house .tag.met text { fill: #fff }

/* A valve's gate lies along the pipe while it's open, and turns across it to close. */
.valve { cursor: pointer; outline: none; --along: 0deg }
.valve.upright { --along: 90deg }
.reach { fill: transparent; transition: fill .15s }
.valve:focus-visible .reach { stroke: var(--ink); stroke-width: 2; stroke-dasharray: 5 4 }
.gate { fill: var(--brass); stroke: var(--ink); stroke-width: 1.6; rotate: var(--along); transition: rotate .25s, fill .25s }
.dial { fill: var(--white-paper); stroke: var(--ink); stroke-width: 2; transition: fill .25s }
.valve text { fill: var(--ink); font: 700 18px var(--font-sans) }
.valve[aria-pressed=true] .gate { rotate: calc(var(--along) + 90deg); fill: var(--iron) }
.valve[aria-pressed=true] .dial { fill: var(--iron) }
.valve[aria-pressed=true] text { fill: #fff }

@media (hover: hover) {
  .valve:hover .reach { fill: #2b241c1c }
}

/* On a small map, what has to be read or tapped is drawn larger. */
@container (max-width: 520px) {
  .map { margin-top: .6rem }
  .valve { scale: 1.3 }
  .house { scale: 1.22 }
  .reservoir { scale: 1.1 }
}

@media (prefers-reduced-motion: reduce) {
  .current { animation: none }
  .gate { transition: none }
}
