.copy { flex: none }

.shelf { margin-bottom: 1rem; border-bottom: 1px solid var(--edge) }
h3 { margin: 0; font-size: inherit }
ul { max-height: 9.5rem; margin: 0.2rem 0 0.6rem; padding: 0; overflow-y: auto; list-style: none }
li { display: flex; align-items: center; justify-content: space-between; gap: 0.5rem; padding: 0.25rem 0.2rem }
li > div { min-width: 0 }
a { font-weight: 700; white-space: pre-wrap; overflow-wrap: anywhere }
small { display: block; overflow: hidden; color: var(--faint); text-overflow: ellipsis; white-space: nowrap }
.badge { flex: none }
