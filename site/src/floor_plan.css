/* A narrow screen scrolls the plan sideways, so that a square stays large enough to tap. */
.plan-frame { overflow-x: auto; padding: 0 6px 4px 0 }

.plan {
  display: grid;
  grid-template: ". letters" 1.25rem "numbers squares" auto / 1.25rem minmax(0, 1fr);
  min-width: calc(var(--columns) * 1.8rem + 1.25rem);
  max-width: calc((100dvh - 17rem) * var(--columns) / var(--rows));
  margin-inline: auto;
  user-select: none;
}

.letters, .numbers { display: grid; font-size: .7rem; color: var(--muted-foreground) }
.letters { grid-area: letters; grid-auto-flow: column; grid-auto-columns: 1fr; text-align: center }
.numbers { grid-area: numbers; grid-auto-rows: 1fr; align-items: center }

.squares {
  grid-area: squares;
  position: relative;
  isolation: isolate;
  container-type: inline-size;
  display: grid;
  grid-template-columns: repeat(var(--columns), minmax(0, 1fr));

  /* The floor has the shape, and squares fill it. If each had its own, rounding would leave gaps. */
  grid-auto-rows: minmax(0, 1fr);
  box-sizing: content-box;
  aspect-ratio: var(--columns) / var(--rows);
  min-height: 0;
  border: 3px solid var(--wall);
  border-radius: 3px;
}
