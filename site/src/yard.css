.yard { display: block; width: 100%; border-radius: 1rem 1rem 0 0; user-select: none }

.ring, .pointer { fill: none; stroke: #fff; stroke-linecap: round; stroke-linejoin: round }
.ring { stroke-width: 3; stroke-opacity: 0.5; stroke-dasharray: 90 5 34 4 150 6 }
.pointer { stroke: #ffe9a0; stroke-width: 6 }
.swinging { transition: rotate 0.18s ease-out }

text { fill: #fff; text-anchor: middle }
.spoken { font: italic 700 32px var(--font-heading) }
.spoken.cheat { fill: #ffa9b8 }
.name { font-size: 16px; font-weight: 700; paint-order: stroke; stroke: #525d6b; stroke-width: 4px; stroke-linejoin: round }

.kid { --height: 1; --distance: 1; transition: translate 0.55s ease-in-out, opacity 0.15s }
.crowded .kid:not(.aside, .captain) { --distance: 0.88 }
.smallest { --height: 0.8 }
.aside { --distance: 0.76 }
.aside .name { font-size: 15px; stroke: none }
.captain { --distance: 1.7 }
.captain .name { font-size: 22px }
.unseen { opacity: 0.4 }

.body { scale: calc(var(--height) * var(--distance)); transition: scale 0.55s }
.shadow { fill: #000; fill-opacity: 0.2 }
.pointed .shadow { fill: #ffe9a0; fill-opacity: 0.95; scale: 1.3 }
.hop { transition: translate 0.12s }
.pointed .hop { translate: 0 -8px }
.captain .hop { animation: jump 0.3s 0.55s 6 alternate ease-out }
.crown { fill: #ffd23e; stroke: #b98400; stroke-width: 0.8; stroke-linejoin: round }

@keyframes jump { to { translate: 0 -14px } }
