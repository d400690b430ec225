.cheeks { fill: #f0605a; opacity: 0.28 }
.eye { fill: #2b2028 }

.mouth, .wink {
  fill: none;
  stroke: #2b2028;
  stroke-width: 1.8;
  stroke-linecap: round;
  stroke-linejoin: round;
}

.glad .mouth, .startled .mouth { fill: #7d2a33 }

.portrait { display: block; flex: none; width: var(--portrait, 2.5rem); overflow: visible }
.backdrop { fill: color-mix(in srgb, var(--worn) 35%, #fff) }
.pin { fill: var(--worn); stroke: var(--paper); stroke-width: 2.5 }
.emblem { fill: #fff }

.limbs, .shoes { fill: none; stroke-width: 6; stroke-linecap: round }
.shoes { stroke: #2b2028 }
.jumper { fill: var(--worn) }
