.stage { margin: 0; border-radius: 1rem; background: var(--paper); box-shadow: var(--lift) }

figcaption {
  display: flex;
  align-items: center;
  gap: 0.4rem;
  height: 3.75rem;
  margin: 0;
  padding: 0.3rem 0.6rem 0.3rem 1rem;
  border: 1px solid var(--edge);
  border-top: 0;
  border-radius: 0 0 1rem 1rem;
  color: var(--ink);
}

.caption { flex: 1; display: -webkit-box; -webkit-box-orient: vertical; -webkit-line-clamp: 3; overflow: hidden; margin: 0; font-size: 0.88rem; line-height: 1.25; white-space: pre-wrap; overflow-wrap: anywhere }
.recite { flex: none; border: 1.5px solid var(--ink); background: none; color: var(--ink); width: 8.6rem; font-weight: 700; white-space: nowrap }

@container (max-width: 26.5rem) {
  figcaption { gap: 0.1rem; padding-left: 0.75rem }
  .caption { font-size: 0.8rem }
}
