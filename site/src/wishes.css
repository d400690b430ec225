.wishes {
  padding: 0.7rem 1rem 0.5rem;
  border: 1px solid var(--edge);
  border-radius: 1rem;
  background: var(--paper);
  box-shadow: var(--lift);
}

h3 { margin: 0; font-family: var(--font-heading); font-size: 1.05rem }
ul { margin: 0; padding: 0; list-style: none }

.wish { display: flex; align-items: center; gap: 0.7rem; padding: 0.3rem 0; line-height: 1.25 }
.wish > div { min-width: 0 }
.wish b { font-size: 0.93rem }
h3, .wish b { white-space: pre-wrap; overflow-wrap: anywhere }
/* This stays on one line, so that the chart below doesn't jump when it changes. */
.wish small { display: block; overflow: hidden; text-overflow: ellipsis; white-space: pre; color: var(--faint); font-size: 0.78rem }
.faces { --portrait: 2.3rem; display: flex; gap: 0.15rem; margin-left: auto }

.tick {
  display: grid;
  flex: none;
  place-items: center;
  width: 1.6rem;
  height: 1.6rem;
  border: 1.5px dashed var(--faint);
  border-radius: 50%;
  color: var(--faint);
}

.met .tick { border: 0; background: var(--good); color: var(--on-side); animation: pop 0.4s }

@container (max-width: 26.5rem) {
  .wishes { padding-inline: 0.75rem }
  .wish { gap: 0.5rem }
  .wish b { font-size: 0.85rem }
  .wish small { font-size: 0.72rem }
  .faces { --portrait: 1.7rem; gap: 0 }
}
