.help { width: min(36rem, 100vw - 2rem); background: var(--paper); color: var(--ink) }
h2 { margin: 0; outline: none; font-family: var(--font-heading); font-size: 1.5rem }
p, ul, details { margin: 0.8rem 0; color: var(--ink); font-size: 0.95rem; overflow-wrap: anywhere }
ul { display: grid; gap: 0.4rem; padding: 0; list-style: none }
li { display: flex; gap: 0.6rem }
li :global(svg) { flex: none; margin-top: 0.25rem; color: var(--crayon) }
b { color: var(--crayon) }
