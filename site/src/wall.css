/* The first background is the pipe that the handles are mounted on. */
.wall {
  display: flex;
  justify-content: space-evenly;
  padding: .3rem .4rem .5rem;
  border-radius: 4px;
  box-shadow: var(--pinned), inset 0 0 40px #0008;
  background:
    linear-gradient(#1c2022, #6b7478 35%, #1c2022) 0 49% / 100% 14px no-repeat,
    url(./bricks.svg) #5a3a2e;
}

.handle {
  display: grid;
  grid-template-columns: minmax(0, 1fr);
  flex: 0 1 4rem;
  justify-items: center;
  min-width: 0;
  padding: 0;
  border-radius: 8px;
  background: none;
  cursor: pointer;
  transition: background .3s;
}
.handle:focus-visible { outline: 2px solid var(--chalk) }
.handle.noted { background: radial-gradient(closest-side, #ffd97a99, transparent) }

.chalk { color: var(--chalk); font: 700 1.1rem/1.5rem var(--font-heading); text-shadow: 0 1px 2px #000 }
.noted .chalk { color: var(--highlight) }

svg { width: 100%; height: auto; overflow: visible; filter: drop-shadow(0 3px 2px #000a) }
.wheel { fill: none; stroke: #8a9a98; transition: rotate .7s, stroke .4s }
:is(.noted, [aria-pressed=true]) .wheel { stroke: #dc4a3a }
[aria-pressed=true] .wheel { rotate: 252deg }
.rim { stroke-width: 7 }
.spokes { stroke-width: 4.5 }
.gleam { stroke: #fff5; stroke-width: 1.5; stroke-dasharray: 34 40; stroke-linecap: round }
.nut { fill: var(--brass); stroke: #4a3812; stroke-width: 1 }
.cobweb { fill: none; stroke: #fff; stroke-width: .9 }

.label {
  width: min(2.1rem, 90%);
  border-radius: 9px 9px 2px 2px;
  background: #0006;
  color: #cdbfae;
  font: 700 .9rem/1.45rem var(--font-sans);
  text-align: center;
}
.label.written { background: var(--paper); color: var(--ink); box-shadow: 0 2px 3px #0008 }
.solved .label { background: linear-gradient(135deg, #fbe6a2, var(--brass) 60%, #b98a2c) }
.solved .wheel { animation: spin 1s calc(var(--place) * 90ms) ease-in-out }
@keyframes spin { to { transform: rotate(360deg) } }

@media (prefers-reduced-motion: reduce) {
  .wheel, .solved .wheel { animation: none; transition: none }
}
