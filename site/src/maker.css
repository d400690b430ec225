.make { flex: none; font-weight: 700 }

.maker { width: min(36rem, 100vw - 1rem); max-width: none; padding-bottom: 0; background: var(--paper); color: var(--ink); scroll-padding-block: 2.5rem 8rem }
h2 { margin: 0 0 0.8rem; outline: none; font-family: var(--font-heading); font-size: 1.5rem }
form { display: grid; grid-template-columns: minmax(0, 1fr); gap: 1rem }

fieldset { display: grid; grid-template-columns: minmax(0, 1fr); gap: 0.4rem; min-width: 0; outline: none }
form > label, legend { font-weight: 700 }
input { font-weight: 400 }
small { color: var(--faint) }
.group { padding: 0.2rem 0.4rem 0.6rem 0.7rem; border: 1px solid var(--edge); border-radius: var(--radius) }
.group legend { padding: 0 0.3rem; margin: 0 }

.child { display: grid; grid-template-columns: minmax(0, 1fr) auto auto; align-items: center; gap: 0.2rem 0.6rem }
.bond { display: flex; justify-content: space-between; gap: 0.6rem }
.bond select { width: auto }
.ticks { display: flex; flex-wrap: wrap; gap: 0.4rem 1rem }
.ticks label { display: flex; align-items: center; gap: 0.4rem; max-width: 100% }
bdi { overflow: hidden; text-overflow: ellipsis; white-space: pre }
.add { justify-self: start }

.problem { grid-column: 1 / -1; margin: 0; color: var(--crayon); font-size: 0.88rem; font-weight: 700 }
label + .problem { margin-top: -0.7rem }

footer { position: sticky; bottom: 0; display: flex; flex-wrap: wrap; align-items: center; justify-content: end; gap: 0.5rem; margin: 0; padding: 0.7rem 0; border-top: 1px solid var(--edge); background: var(--paper) }
.refusal { flex: 1 0 100% }
