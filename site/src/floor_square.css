.square {
  position: relative;
  display: grid;
  place-items: center;
  height: 100%;
  min-height: 0;
  padding: 0;
  border-radius: 0;
  box-shadow: inset -1px -1px 0 light-dark(#0000000f, #ffffff0f);
  font-size: clamp(.72rem, 32cqw / var(--columns), 1.1rem);
  line-height: 1;
}

.square.partition { box-shadow: none }
.square:hover, .square:focus-visible { outline: 2px solid var(--primary); outline-offset: -2px }

.square :global(.token) {
  position: absolute;
  inset: 7%;
  z-index: 3;
  width: auto;
  height: auto;
  box-shadow: 0 0 0 1px var(--card);
  font-size: 1em;
}

/* A mark of two lines has to fit in the smallest square's circle. */
.square :global(.token.numbered) { inset: 4%; padding-top: .3em; border-width: .13em; font-size: .88em }

/* However long it is, a badge keeps to the strip between its row's marks and those above. */
.square .excess {
  position: absolute;
  right: -6%;
  bottom: max(78%, 50% + .92em);
  z-index: 4;
  padding: clamp(0px, (100cqw / var(--columns) - 1.8rem) / 6, .2em) .25em;
  border-width: 1px;
  font-size: .75em;
  line-height: .9;
}

.square > :global(*) { pointer-events: none }

/* A number has its square's shade behind it, so that no path or stripe runs through it. */
.level {
  z-index: 2;
  padding: .1em;
  border-radius: .4em;
  background-color: inherit;
  font-size: .85em;
}

.square .door { position: absolute; inset: 9%; z-index: 2; box-shadow: 0 0 0 1px white; font-size: .8em }
.square .door :global(svg) { width: 1.45em; height: 1.45em }

.square :is(.square-out-of-reach, .exhibit-out-of-reach) { position: absolute; inset: 0 }
.square .square-out-of-reach { opacity: .5 }
.square .exhibit-out-of-reach { inset: -6%; z-index: 2; box-shadow: 0 0 0 1px white }

.square :global(.offer) { z-index: 2 }
.square :global(.leaving) { position: absolute; inset: 7%; z-index: 2 }

.square[aria-current] :global(.token) {
  box-shadow: 0 0 0 2px var(--card), 0 0 0 5px var(--primary);
}
