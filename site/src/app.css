.page { max-width: 82rem; margin: 0 auto; padding: 0 1.5rem 2rem }
.masthead { display: flex; flex-wrap: wrap; align-items: center; gap: 0.5rem 0.75rem; padding: 0.7rem 0 }
h1 { margin: 0; font-size: 1.45rem; font-style: italic }

.alert { margin: 0 0 0.6rem; padding-block: 0.4rem }

.story h2 { margin: 0 0 0.2rem; font-family: var(--font-heading); font-size: 1.5rem; text-align: left; white-space: pre-wrap; overflow-wrap: anywhere }
.story p { margin: 0; color: var(--faint); font-size: 0.95rem; line-height: 1.4 }

main {
  display: grid;
  grid-template: "playground story" auto "playground desk" 1fr / clamp(22rem, min(56vh, 36vw), 31rem) minmax(0, 1fr);
  gap: 0.4rem 1.5rem;
  align-items: start;
}

.story { grid-area: story; display: flex; align-items: start; justify-content: space-between; gap: 0.5rem }
.story hgroup { min-width: 0 }
.playground { grid-area: playground; position: sticky; top: 0.75rem; display: grid; grid-template-columns: minmax(0, 1fr); gap: 0.75rem; container-type: inline-size }
.desk { grid-area: desk; --dock-height: 5.75rem }

.dock {
  position: sticky;
  top: 0;
  z-index: 4;
  display: grid;
  align-content: center;
  height: var(--dock-height);
  padding-top: 0.4rem;
  background: var(--table);
}

/* In one column the chart comes first, and the tricks stay at the bottom of the screen, where a thumb
   can reach them.
   63rem is also in layout.stet and the other sheets that it lists. Change them all together. */
@media (max-width: 63rem) {
  h1 { flex: 1; line-height: 1.1 }
  main { grid-template: "story" "desk" "playground" / minmax(0, 1fr); gap: 0.75rem }
  .playground { position: static; grid-template-columns: repeat(auto-fit, minmax(min(20rem, 100%), 1fr)); align-items: start }
  .desk { --dock-height: 0px; display: flex; flex-direction: column }
  .dock { order: 1; top: auto; bottom: 0; height: auto; padding: 0.5rem 0 0.25rem; gap: 0.25rem; border-top: 1px solid var(--edge) }
}

@media (max-width: 48rem) {
  h1 { font-size: clamp(0.95rem, 5vw, 1.45rem) }
  .page { padding: 0 0.5rem 1rem }
  .story h2 { max-height: 6lh; overflow: hidden; font-size: 1.25rem; line-height: 1.2 }
  .story p { font-size: 0.88rem }
  .masthead { justify-content: space-between; gap: 0.3rem; padding: 0.4rem 0 0.8rem }
}
