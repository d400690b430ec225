.page { max-width: 82rem; margin: 0 auto; padding: 0 1.5rem 2rem }
.masthead { display: flex; flex-wrap: wrap; align-items: center; gap: 0.5rem 1.5rem; padding: 0.9rem 0 }
h1 { margin: 0; font-size: 1.3rem }

.story h2 { margin: 0 0 0.2rem; font-size: 1.5rem }
.story p { margin: 0; color: var(--faint); font-size: 0.95rem; line-height: 1.4 }

main {
  display: grid;
  grid-template: "playground story" auto "playground desk" 1fr / minmax(20rem, 29rem) minmax(38rem, 1fr);
  gap: 0.4rem 1.5rem;
  align-items: start;
}

.story { grid-area: story }
.story h2 { font-family: var(--font-heading) }
.playground { grid-area: playground; position: sticky; top: 0.75rem; display: grid; gap: 0.75rem }
.desk { grid-area: desk; --dock-height: 5.75rem }

.dock {
  position: sticky;
  top: 0;
  z-index: 4;
  display: grid;
  align-content: center;
  height: var(--dock-height);
  padding-top: 0.4rem;
  background: var(--table);
}
