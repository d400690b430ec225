.hopscotch { display: flex; gap: 0.25rem; margin-left: auto }

.hopscotch > * {
  display: grid;
  place-items: center;
  width: 2rem;
  height: 2rem;
  min-height: 0;
  padding: 0;
  background: none;
  rotate: -2deg;
  border: 1.5px solid color-mix(in srgb, var(--faint) 55%, transparent);
  border-radius: 0.35rem;
  color: var(--ink);
  font-family: var(--font-heading);
  font-weight: 700;
  text-decoration: none;
  transition: translate 0.15s;
}

.hopscotch > :nth-child(even) { rotate: 2deg }
.hopscotch > :hover { translate: 0 -2px }
.hopscotch .solved { border-color: var(--good); background: var(--good); color: var(--on-side) }
.hopscotch [aria-current] { border-color: var(--ink); box-shadow: 0 0 0 1.5px var(--table), 0 0 0 3.5px var(--ink) }

.next { flex: none; margin-left: auto; background: var(--good); color: var(--on-side); font-weight: 700; animation: pop 0.4s }

/* 63rem is also in layout.stet and the other sheets that it lists. Change them all together. */
@media (max-width: 63rem) {
  .hopscotch { order: 1; width: 100%; gap: 0.2rem }
  .hopscotch > * { flex: 1; width: auto; min-width: 0; font-size: 0.9rem }
}
