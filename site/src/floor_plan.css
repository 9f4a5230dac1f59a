/* A narrow screen scrolls the plan sideways, so that a square stays large enough to tap. */
.plan-frame { overflow-x: auto; padding: 0 6px 4px 0 }

/* Wherever its top is put, the page can be scrolled that far. */
.strut { position: absolute; left: 0; width: 1px; height: 100dvh; visibility: hidden }

.plan {
  display: grid;
  grid-template: ". letters" 1.25rem "numbers squares" auto / 1.25rem minmax(0, 1fr);
  min-width: calc(var(--columns) * 1.8rem + 1.25rem);
  max-width: calc((100dvh - 17rem) * var(--columns) / var(--rows));
  margin-inline: auto;
  user-select: none;
}

.letters, .numbers { display: grid; font-size: .7rem; color: var(--muted-foreground) }
.letters { grid-area: letters; grid-auto-flow: column; grid-auto-columns: 1fr; text-align: center }
.numbers { grid-area: numbers; grid-auto-rows: 1fr; align-items: center }

.squares {
  grid-area: squares;
  position: relative;
  isolation: isolate;
  container-type: inline-size;
  display: grid;
  grid-template-columns: repeat(var(--columns), minmax(0, 1fr));

  /* The floor has the shape, and squares fill it. If each had its own, rounding would leave gaps. */
  grid-auto-rows: minmax(0, 1fr);
  box-sizing: content-box;
  aspect-ratio: var(--columns) / var(--rows);
  min-height: 0;
  border: 3px solid var(--wall);
  border-radius: 3px;
}

.square {
  position: relative;
  display: grid;
  place-items: center;
  height: 100%;
  min-height: 0;
  padding: 0;
  border-radius: 0;
  box-shadow: inset -1px -1px 0 light-dark(#0000000f, #ffffff0f);
  font-size: clamp(.72rem, 32cqw / var(--columns), 1.1rem);
  line-height: 1;
}

.square.partition { box-shadow: none }
.square:hover, .square:focus-visible { outline: 2px solid var(--primary); outline-offset: -2px }

.square :global(.token) {
  position: absolute;
  inset: 7%;
  z-index: 3;
  width: auto;
  height: auto;
  box-shadow: 0 0 0 1px var(--card);
  font-size: 1em;
}

/* A mark of two lines has to fit in the smallest square's circle. */
.square :global(.token.numbered) { inset: 4%; padding-top: .3em; border-width: .13em; font-size: .88em }

/* However long it is, a badge keeps to the strip between its row's marks and those above. */
.square .excess {
  position: absolute;
  right: -6%;
  bottom: max(78%, 50% + .92em);
  z-index: 4;
  padding: clamp(0px, (100cqw / var(--columns) - 1.8rem) / 6, .2em) .25em;
  border-width: 1px;
  font-size: .75em;
  line-height: .9;
}

.square > :global(*) { pointer-events: none }

/* A number has its square's shade behind it, so that no path or stripe runs through it. */
.level {
  z-index: 2;
  padding: .1em;
  border-radius: .4em;
  background-color: inherit;
  font-size: .85em;
}

/* No shade is near an entrance's color, and one of its two rims stands out on each. */
.door {
  display: grid;
  place-content: center;
  place-items: center;
  border: 1.5px solid black;
  background: var(--visitor);
  color: black;
}

.door :global(svg) { width: .85rem; height: .85rem }
.square .door { position: absolute; inset: 9%; z-index: 2; box-shadow: 0 0 0 1px white; font-size: .8em }
.square .door :global(svg) { width: 1.45em; height: 1.45em }

/* Dots in the color of the square's text, so that its shade and a walkway's stripes still show. */
.square-out-of-reach {
  background-image: radial-gradient(currentColor 20%, transparent 26%);
  background-size: 25% 25%;
}

.exhibit-out-of-reach { background: repeating-linear-gradient(45deg, black 0 10%, #ffd900 10% 20%) }
.square :is(.square-out-of-reach, .exhibit-out-of-reach) { position: absolute; inset: 0 }
.square .square-out-of-reach { opacity: .5 }
.square .exhibit-out-of-reach { inset: -6%; z-index: 2; box-shadow: 0 0 0 1px white }

.square :global(.offer) { z-index: 2 }
.square :global(.leaving) { position: absolute; inset: 7%; z-index: 2 }

.square[aria-current] :global(.token) {
  box-shadow: 0 0 0 2px var(--card), 0 0 0 5px var(--primary);
}

.paths {
  position: absolute;
  inset: 0;
  z-index: 1;
  width: 100%;
  height: 100%;
  pointer-events: none;
}

/* A route goes over the offers and entrances, which would hide it on small squares. */
.paths.raised { z-index: 2 }

/* Each line has a rim, so that there's a dark color and a light one to stand out on any shade. */
.paths, .sample { fill: none; stroke: light-dark(#1e2178, #dfe3ff); stroke-linejoin: round }
.rim { stroke: var(--card) }
.route { stroke-linecap: round; stroke-dasharray: 0 .25 }
.route .rim { stroke: black; stroke-width: .23 }
.route .dots { stroke: var(--visitor); stroke-width: .15 }
.sample { flex: none; width: 2.3rem; height: .8rem }

.legend {
  display: flex;
  flex-wrap: wrap;
  gap: .5rem 1.1rem;
  margin: 0;
  padding: 0 0 0 1.25rem;
  font-size: .8rem;
  overflow-wrap: anywhere;
}

.legend :global(li) { display: flex; align-items: center; gap: .4rem; min-width: 0; margin: 0 }
.legend li:first-child { white-space: nowrap }
.scale { display: flex; overflow: hidden; border: 1px solid var(--border); border-radius: 4px }
.scale span { width: 2.1rem; font-size: .7rem; text-align: center }

.excess {
  padding: .15em .35em;
  border: 1.5px solid white;
  border-radius: 1em;
  background: var(--too-loud);
  color: white;
  font-size: .8em;
  font-weight: 700;
  line-height: 1;
}
