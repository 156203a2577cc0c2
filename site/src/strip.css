.strip {
  display: flex;
  flex-wrap: wrap;
  justify-content: end;
  align-items: center;
  gap: .25rem 1rem;
  padding: .5rem 1rem;
  border-top: 1px solid var(--faint-line);
  border-radius: 0 0 4px 4px;
  background: #efe4c6;
  transition: background .3s;
}
.strip.explained { background: #d7e6bd }

/* It keeps room for three lines, so that the words seldom change the strip's height as valves close. */
.words { flex: 1 1 18rem; align-items: center; min-height: 3lh; line-height: 1.35 }
.words > * { margin: 0; text-wrap: pretty }
.buttons { display: flex; flex-wrap: wrap; justify-content: end; gap: .4rem; outline: none }
