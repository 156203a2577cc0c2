.opener { display: flex; align-items: center; gap: .4rem; padding: .6rem; border-radius: 8px; color: var(--chalk); font-weight: 700; cursor: pointer }
.opener:hover { background: #fff2 }
.opener:focus-visible { outline: 2px solid var(--chalk) }

.help { width: min(36rem, 100vw - 1.5rem); background: var(--paper); color: var(--ink) }
h2 { margin: 0; outline: none; font: 700 1.5rem var(--font-heading) }
p, ol { margin: .6rem 0; color: inherit; font: 1.05rem/1.4 var(--font-heading) }
li + li { margin-top: .4rem }
.keys { margin-bottom: 1rem; color: var(--faded-ink); font: .85rem/1.7 var(--font-sans) }
