.sky { fill: #bfe4f2 }
.cloud, .cup { fill: #fff }
.leaves { fill: #6bb06a }
.leaves :nth-child(2) { fill: #82c276 }
.wall { fill: #c9765a }
.mortar { fill: none; stroke: #e3a78d; stroke-width: 1.5 }
.coping { fill: #ead9bf }
.tarmac { fill: #525d6b }
.shade { fill: #000; opacity: 0.14 }

.box { fill: #ffc98a; color: #ffc98a }
.box.moons { fill: #b5d3ff; color: #b5d3ff }
.box rect { fill-opacity: 0.13; stroke: currentColor; stroke-width: 2.5; stroke-dasharray: 46 3 19 2 70 4; stroke-linecap: round }
.box text { font: italic 700 21px var(--font-heading); text-anchor: middle }

.glass { fill: #dcecef }
.frame { fill: none; stroke: #fff8ea; stroke-width: 6; stroke-linejoin: round }
.cardigan { fill: #4c8577 }
.gray { fill: #8f8c96 }
.skin { fill: #efc4a4 }
.lines, .stare { fill: none; stroke: #2b2028; stroke-width: 1.6; stroke-linecap: round }
.stare { stroke-width: 6 }

.confetti rect { transform-box: fill-box; transform-origin: center; animation: fall 3s var(--delay) ease-in both }

@keyframes fall { to { translate: 30px 700px; rotate: 620deg } }
