.page { max-width: 82rem; margin: 0 auto; padding: 0 1.5rem 2rem }
.masthead { display: flex; flex-wrap: wrap; align-items: center; gap: 0.5rem 1.5rem; padding: 0.9rem 0 }
h1 { margin: 0; font-size: 1.3rem }

.story h2 { margin: 0 0 0.2rem; font-size: 1.5rem }
.story p { margin: 0; color: var(--faint); font-size: 0.95rem; line-height: 1.4 }
