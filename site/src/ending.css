.ending { display: grid; justify-items: center; gap: .7rem; padding: 1rem; outline: none; text-align: center; scroll-margin: .75rem }
p { margin: 0; font: 1rem/1.35 var(--font-heading) }

.stamp {
  padding: .1rem .8rem;
  border: 4px double;
  border-radius: 6px;
  color: var(--iron);
  font: 700 1.35rem var(--font-heading);
  letter-spacing: .12em;
  text-transform: uppercase;
  rotate: -4deg;
}

@media (prefers-reduced-motion: no-preference) {
  .stamp { animation: stamp .35s ease-in }
  /* The stamp starts out wider than a phone, which would enlarge its window and scroll too little. */
  .ending { overflow-x: clip }
}
@keyframes stamp { from { scale: 2.5; opacity: 0 } }
