.masthead {
  display: flex;
  flex-wrap: wrap;
  align-items: center;
  gap: .5rem 1rem;
  max-width: 100rem;
  margin: 0 auto;
  padding: .8rem 1.25rem;
  color: var(--chalk);
}
hgroup { margin-right: auto }
h1 { margin: 0; color: var(--brass); font: 700 1.7rem/1.15 var(--font-heading) }
hgroup p { margin: 0; color: var(--faded-chalk); font: italic .95rem var(--font-heading) }

nav { display: flex; align-items: center; border-radius: 8px; background: #0004 }
a { border-radius: 8px; color: inherit; text-decoration: none }
a:hover { background: #fff2 }
a:focus-visible { outline: 2px solid var(--chalk) }

.sizes a { display: grid; flex: 1; padding: .35rem .85rem; line-height: 1.2; text-align: center; white-space: nowrap }
.sizes small { color: var(--faded-chalk); font-size: .72rem }
.sizes a[aria-current] { background: var(--brass); color: var(--ink) }
.sizes a[aria-current] small { color: inherit }

.numbers { font-weight: 700; white-space: nowrap }
.arrow { display: grid; place-items: center; width: 2.4rem; height: 2.65rem }
.spent { opacity: .3 }

@media (width <= 37.5em) {
  .masthead { gap: .5rem; padding: .6rem .75rem }
  hgroup { flex: 1 0 75% }
  h1 { font-size: 1.4rem }
  hgroup p { font-size: .8rem }
  .sizes { flex: 1; flex-wrap: wrap }
  .sizes a { padding-inline: .3rem; font-size: .8rem }
  .arrow { width: 1.8rem }
}
