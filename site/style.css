@import "stet/look";

@palette { color: #c81e5b; gray: warm }

:root {
  --font-sans: ui-rounded, "Nunito", "Trebuchet MS", "Liberation Sans", system-ui, sans-serif;
  --font-heading: "Iowan Old Style", Georgia, "Liberation Serif", serif;
  --radius: 0.7rem;

  --table: light-dark(#f7efdf, #1c2227);
  --paper: light-dark(#fffdf7, #272f36);
  --edge: light-dark(#e2d6bd, #414b54);
  --ink: light-dark(#33292b, #f1ece2);
  --faint: light-dark(#6f625c, #b0b4b5);
  --crayon: light-dark(#c81e5b, #ff8fb1);
  --gold: light-dark(#8f6a00, #f2c744);
  --good: light-dark(#24784a, #6fd69b);
  --on-side: light-dark(#fff, #1c2227);
  --lift: 0 2px 0 light-dark(#e9dec6, #14181c);
}

.suns { --side: light-dark(#ab5c00, #ffb066) }
.moons { --side: light-dark(#2f62b8, #8fb8ff) }

.wears-heart { --worn: #e0528f }
.wears-star { --worn: #249a62 }
.wears-flower { --worn: #1b9bb3 }
.wears-gem { --worn: #e2651d }
.wears-bolt { --worn: #8055c9 }
.wears-thorn { --worn: #96542b }
.wears-tear { --worn: #2f5fd0 }
.wears-wall { --worn: #77801c }
.wears-crown { --worn: #e5a50a }
.wears-plain { --worn: #9aa0a8 }

html, body { background: var(--table); color: var(--ink) }

/* Notices keep clear of the tricks. In two columns they go in the playground's. #notices has those
   that Stet shows by itself. */
.toasts, #notices { --toasts-inset: auto auto 1rem 1rem; inset: var(--toasts-inset); width: min(21rem, 100vw - 1rem) }

/* A toast that has its own Dismiss needs no ×. */
.toast button ~ .toast-dismiss { display: none }

/* In one column they take the half of the window that the tricks aren't in, less half of the tallest
   that those can be, which is --below in chart.css. Toasts that haven't room run off the window's
   edge, oldest first.
   63rem is also in layout.stet and the other sheets that it lists. Change them all together. */
@media (max-width: 63rem) {
  /* The list of toasts has a max-height in its style attribute, which only !important overrides. */
  .toasts, #notices { --toasts-inset: 0 0 auto; margin-inline: auto; max-height: calc(50dvh - 4.75rem) !important }
  .toasts { display: flex; flex-direction: column-reverse }

  .high-dock .toasts, .high-dock ~ #notices { --toasts-inset: auto 0 0.25rem; flex-direction: column }
}

@keyframes appear { from { opacity: 0 } }
@keyframes pop { from { scale: 0.4 } 60% { scale: 1.2 } }

@media (prefers-reduced-motion: reduce) {
  *, ::before, ::after { animation: none !important; transition: none !important }
}
