.wishes {
  padding: 0.7rem 1rem 0.5rem;
  border: 1px solid var(--edge);
  border-radius: 1rem;
  background: var(--paper);
  box-shadow: var(--lift);
}

h3 { margin: 0; font-family: var(--font-heading); font-size: 1.05rem }
ul { margin: 0; padding: 0; list-style: none }

.wish { display: flex; align-items: center; gap: 0.7rem; padding: 0.3rem 0; line-height: 1.25 }
.wish > div { min-width: 0 }
.wish b { font-size: 0.93rem }
h3, .wish b { white-space: pre-wrap; overflow-wrap: anywhere }
/* This stays on one line, so that the chart below doesn't jump when it changes. */
.wish small { display: block; overflow: hidden; text-overflow: ellipsis; white-space: pre; color: var(--faint); font-size: 0.78rem }
.faces { --portrait: 2.3rem; display: flex; gap: 0.15rem; margin-left: auto }

.tick {
  display: grid;
  flex: none;
  place-items: center;
  width: 1.6rem;
  height: 1.6rem;
  border: 1.5px dashed var(--faint);
  border-radius: 50%;
  color: var(--faint);
}

.met .tick { border: 0; background: var(--good); color: var(--on-side); animation: pop 0.4s }

.tally { display: none; grid-column: 1 / -1; flex-wrap: wrap; gap: 0.15rem 0.7rem; margin-bottom: 0.3rem; padding: 0 0.5rem 0.35rem; border-bottom: 1px solid var(--edge); font-size: 0.75rem; line-height: 1.1rem }
.tally h3 { font-size: 0.85rem; line-height: inherit }
.tally ul { display: contents }
.tally li { display: flex; align-items: center; gap: 0.28em; max-width: 100%; white-space: pre }
.who { overflow: hidden; text-overflow: ellipsis }
.tally .tick { width: 1rem; height: 1rem }
.tally .tick :global(svg) { width: 0.7rem; height: 0.7rem; stroke-width: 3 }
.emblem { flex: none; width: 0.75rem; fill: var(--worn) }

/* 63rem is also in layout.stet and the other sheets that it lists. Change them all together. */
@media (max-width: 63rem) {
  .tally { display: flex }
}

/* A short window has room for only one line of them, if a word is to fit above the tricks. The names
   are the last to be cut short. */
@media (height < 23rem), (height < 26rem) and (max-width: 40rem) {
  .tally { flex-wrap: nowrap }
  .tally li { min-width: 2.5rem }
  .tally h3, .what { flex: 1; max-width: max-content; overflow: hidden; text-overflow: ellipsis; white-space: pre }
}

@container (max-width: 26.5rem) {
  .wishes { padding-inline: 0.75rem }
  .wish { gap: 0.5rem }
  .wish b { font-size: 0.85rem }
  .wish small { font-size: 0.72rem }
  .faces { --portrait: 1.7rem; gap: 0 }
}
