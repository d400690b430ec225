.tricks { display: flex; align-items: center; gap: 0.25rem }
.pocket { display: flex; gap: 0.5rem; margin-right: auto }

.trick {
  gap: 0.55rem;
  height: auto;
  padding: 0.35rem 0.9rem 0.35rem 0.7rem;
  border: 1.5px solid var(--crayon);
  background: var(--paper);
  color: var(--crayon);
  font-weight: 700;
  line-height: 1.15;
  text-align: left;
}

.trick small { display: block; color: inherit; font-size: 0.72rem; font-weight: 500 }
.trick.spent { border-style: dashed }
.trick[aria-pressed="true"] { background: var(--crayon); color: var(--on-side) }

.advice { display: flex; align-items: center; gap: 0.75rem; min-height: 2.25rem; margin: 0; font-size: 0.9rem; line-height: 1.25; white-space: pre-wrap; overflow-wrap: anywhere }
.advice b { color: var(--good) }
.hint { color: var(--gold); font-weight: 700 }

.tool { display: grid; justify-items: center; gap: 0.1rem; height: auto; padding: 0.3rem 0.55rem; font-size: 0.72rem; white-space: nowrap }
.tool :global(svg) { width: 1.1rem; height: 1.1rem }

@media (max-width: 40rem) {
  .tricks, .pocket { gap: 0.2rem }
  .trick { flex-direction: column; gap: 0.1rem; padding: 0.3rem 0.35rem; font-size: 0.7rem; text-align: center; white-space: nowrap }
  .trick small { font-size: 0.68rem }
  .tool { padding: 0.3rem 0.2rem; font-size: 0.68rem }
  .advice { font-size: 0.8rem }
}

@media (width < 22.5rem) {
  .trick { flex-shrink: 1; white-space: normal }
}
