.yard { display: block; width: 100%; border-radius: 1rem 1rem 0 0; user-select: none }

.ring, .pointer { fill: none; stroke: #fff; stroke-linecap: round; stroke-linejoin: round }
.ring { stroke-width: 3; stroke-opacity: 0.5; stroke-dasharray: 90 5 34 4 150 6 }
.pointer { stroke: #ffe9a0; stroke-width: 6 }
.swinging { transition: rotate 0.18s ease-out }

.spoken, .name { overflow: hidden; color: #fff; text-align: center; text-overflow: ellipsis; white-space: pre }
.spoken { font: italic 700 32px / 48px var(--font-heading) }
.spoken.long { font-size: 22px }
.spoken.cheat { color: #ffa9b8 }
.name { margin-top: 12px; font-size: 16px; font-weight: 700; line-height: 24px; text-shadow: 0 0 2px #525d6b, 0 0 2px #525d6b, 0 0 2px #525d6b, 0 0 3px #525d6b }

.kid { --height: 1; --distance: 1; transition: translate 0.55s ease-in-out, opacity 0.15s }
.crowded .kid:not(.aside, .captain) { --distance: 0.88 }
.smallest { --height: 0.8 }
.aside { --distance: 0.76 }
.aside .name { font-size: 15px; text-shadow: none }
.kid:not(.captain) .long { font-size: 13px }
.captain { --distance: 1.7 }
.captain .name { margin-top: 8px; font-size: 22px; line-height: 32px }
.unseen { opacity: 0.4 }

.body { scale: calc(var(--height) * var(--distance)); transition: scale 0.55s }
.shadow { fill: #000; fill-opacity: 0.2 }
.pointed .shadow { fill: #ffe9a0; fill-opacity: 0.95; scale: 1.3 }
.hop { transition: translate 0.12s }
.pointed .hop { translate: 0 -8px }
.captain .hop { animation: jump 0.3s 0.55s 6 alternate ease-out }
.crown { fill: #ffd23e; stroke: #b98400; stroke-width: 0.8; stroke-linejoin: round }

@keyframes jump { to { translate: 0 -14px } }
