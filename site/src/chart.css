.chart {
  --line-height: 2.125rem;
  --word-height: 1.6rem;
  --face: 2.5rem;
  --above: 11rem;
  --below: 5rem;
  --gutters: 2.25rem minmax(0, 1fr) 10rem;
  border: 1px solid var(--edge);
  border-radius: 1rem;
  background: var(--paper);
  box-shadow: var(--lift);
}

ol { margin: 0; padding: 0; list-style: none }

/* A name or a word that hasn't room is cut short. */
.head span, .said, .outcome b, .would-be span { overflow: hidden; text-overflow: ellipsis; white-space: pre }

.heads, .verse { display: grid; grid-template-columns: var(--gutters) }

.heads {
  position: sticky;
  top: var(--dock-height);
  z-index: 3;
  padding: 0.6rem 0 0.3rem;
  border-bottom: 1px solid var(--edge);
  border-radius: 1rem 1rem 0 0;
  background: var(--paper);
  font-size: 0.8rem;
  font-weight: 700;
}

.columns-of-children { grid-column: 2; container-type: inline-size; display: grid; grid-template-columns: repeat(var(--columns), minmax(0, 1fr)) }
.head { --portrait: min(var(--face), 96cqw / var(--columns)); display: grid; grid-template-columns: minmax(0, 1fr); justify-items: center }
.head span { max-width: calc(100% - 1px); padding: 0 min(0.3em, 50cqw / var(--columns) - 1.4em); border-radius: 0.6rem; font-size: min(1em, 35cqw / var(--columns)); line-height: 1.35 }
.content span { background: var(--good); color: var(--on-side) }
.heading { align-self: end; padding-left: 0.9rem; color: var(--faint) }

/* What's scrolled to stays clear of the heads and the tricks. Both margins have to fit in the window,
   with a word between them. */
.verse, .ask, .word { scroll-margin-block: var(--above) var(--below) }

.verse { background: color-mix(in srgb, var(--side) 8%, transparent) }
.verse + .verse { border-top: 1px solid color-mix(in srgb, var(--edge) 60%, transparent) }
.captain { --side: var(--gold); border-radius: 0 0 1rem 1rem }

.number { display: grid; place-content: center; justify-items: center; color: var(--faint); font-size: 0.8rem; font-weight: 700 }

.ask {
  display: grid;
  place-content: center;
  justify-items: center;
  gap: 0;
  width: 1.5rem;
  height: 2.25rem;
  min-height: 0;
  padding: 0;
  border: 1px solid var(--edge);
  border-radius: 0.5rem;
  background: var(--paper);
  color: inherit;
  font: inherit;
  line-height: 1.1;
}

.ask span { display: grid }
.ask:hover, .ask[aria-pressed="true"] { border-color: var(--faint); color: var(--ink) }

.track {
  position: relative;
  container-type: inline-size;
  height: calc(var(--lines) * var(--line-height) + 0.5rem);
  transition: height 0.35s;
}

.track > svg { position: absolute; inset: 0.25rem 0; width: 100%; height: calc(100% - 0.5rem); overflow: visible }
.lifeline, .thread { fill: none; vector-effect: non-scaling-stroke }
.lifeline { stroke: var(--ink); stroke-opacity: 0.16; stroke-width: 1.5 }
.thread { stroke: var(--side); stroke-width: 2.5; stroke-linejoin: round; animation: appear 0.6s ease-in }

.word {
  position: absolute;
  top: calc((var(--line) + 0.5) * var(--line-height) + 0.25rem);
  left: calc((var(--seat) + 0.5) * 100% / var(--columns));
  display: flex;
  align-items: center;
  justify-content: center;
  gap: 0.1em;
  width: min(100% / var(--columns) - 0.35rem, 4.5rem);
  height: var(--word-height);
  min-height: 0;
  padding: 0;
  translate: -50% -50%;
  border: 1.5px solid var(--side);
  border-radius: 0.8rem;
  background: var(--paper);
  color: var(--ink);
  font-family: var(--font-heading);
  font-size: min(0.92rem, var(--letter, 34cqw) / var(--columns));
  font-weight: 600;
  line-height: 1;
  white-space: nowrap;
  transition: left 0.35s, top 0.35s, background-color 0.2s, scale 0.15s;
}

.said { margin: 0 -1.5px; padding: 0 0.05em; line-height: 1.5 }

/* A word's round end points the way that the finger is going. */
.clockwise { border-radius: 0.2rem 0.8rem 0.8rem 0.2rem }
.anticlockwise { border-radius: 0.8rem 0.2rem 0.2rem 0.8rem }
.long { --letter: 26cqw }
.last { background: var(--side); color: var(--on-side); font-weight: 800 }
.hinted { box-shadow: inset 0 0 0 3px #ffd23e }
button.spoken, button.ringed { z-index: 1; scale: 1.2; box-shadow: 0 0 0 4px #ffd23e }
button.word:hover { z-index: 1; scale: 1.12 }

.cheat { border-color: var(--crayon); background: var(--crayon); color: var(--on-side); font-style: italic; animation: pop 0.4s }
.cheat.last { background: var(--side); box-shadow: 0 0 0 2px var(--crayon) }
.silent { border-style: dashed; background: var(--paper); color: var(--crayon) }

.sticker {
  position: absolute;
  top: -0.5rem;
  right: -0.4rem;
  display: grid;
  place-items: center;
  width: 1.1rem;
  height: 1.1rem;
  border: 1.5px solid var(--crayon);
  border-radius: 50%;
  background: var(--paper);
  color: var(--crayon);
}

.sticker :global(svg) { width: 0.7rem; height: 0.7rem; stroke-width: 3 }

.watched { background-image: repeating-linear-gradient(135deg, transparent 0 7px, color-mix(in srgb, var(--ink) 9%, transparent) 7px 9px) }
.watched .word { cursor: not-allowed }
.watched button.word:hover { scale: none }

.outcome {
  --portrait: 2.1rem;
  display: flex;
  align-items: center;
  gap: 0.5rem;
  padding-left: 0.9rem;
  font-size: 0.9rem;
  line-height: 1.15;
  text-align: left;
  animation: appear 0.5s;
}

.outcome > div:first-of-type { min-width: 0; max-width: 100% }
.outcome b { display: block; margin-block: -0.1em; padding-block: 0.1em }
.outcome small { display: block; color: var(--side); font-size: 0.72rem; font-weight: 700 }

.would-be { --portrait: 1.55rem; display: flex; flex: none; align-items: center; margin: 0 0.5rem 0 auto; color: var(--crayon); font-size: 0.68rem; font-weight: 700; animation: appear 0.2s }
.would-be > div { display: flex; flex-direction: column; align-items: center; width: 1.9rem }
.would-be span { max-width: 2.5rem }

/* In one column the heads have the wishes above them, which can take six lines if there's room.
   63rem is also in layout.stet and the other sheets that it lists. Change them all together. */
@media (max-width: 63rem) {
  /* The tricks and the advice are at the window's foot. 9.5rem clears them at their tallest, which is
     after a win at 320 pixels. The notices in style.css allow for half of it. */
  .chart { --above: min(13rem, 100dvh - var(--below) - 2.5rem); --below: 9.5rem }
  .heads :global(.tally) { max-height: calc(var(--above) - 5rem); overflow: hidden }
}

@media (max-width: 40rem) {
  .chart { --gutters: 1.6rem minmax(0, 1fr) 2.8rem; --line-height: 2.25rem; --word-height: 1.9rem }
  .heads { --face: 1.9rem; font-size: 0.68rem }
  .heading { padding: 0; line-height: 1.1; text-align: center }
  .word { width: min(100% / var(--columns) - 2px, 3.5rem); letter-spacing: -0.03em }
  .outcome { --portrait: 1.6rem; flex-direction: column; justify-content: center; gap: 0; padding: 0.15rem; font-size: 0.68rem; text-align: center }
  .outcome small { font-size: 0.6rem }
  .would-be { display: none }
}
