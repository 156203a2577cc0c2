.foreman-place { align-items: start }
.foreman, .card-room { display: flex; flex-wrap: wrap; align-items: center; gap: .5rem; padding: .7rem .9rem; outline: none }
/* A scroll stops on a whole pixel, which could leave a sliver of the card off the screen. */
.foreman { scroll-margin: 1px }
p { margin: 0; font: 1rem/1.35 var(--font-heading) }
.buttons { display: flex; flex-wrap: wrap; justify-content: end; gap: .4rem; margin-left: auto }
/* This blank has a label on each line, and takes the room of just the widest. */
.widest-line::after { height: 1lh; overflow: clip; white-space: pre }
