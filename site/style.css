@import "stet/look";

@palette { color: #3f46b5; gray: warm }

:root {
  --font-heading: "Iowan Old Style", "Palatino Linotype", Georgia, "Liberation Serif", serif;
  --wall: light-dark(#1b1920, #e9e6f0);
  --quiet: light-dark(#0b7a5b, #4fd6a8);
  --too-loud: #c11530;
  --visitor: #4de3f5;
}

/* The frame */
.shell > main { max-width: none; padding-top: 1.5rem }
.shell > :is(header, main) { padding-inline: max(1rem, 2.5vw, 50vw - 50rem) }

.error-page {
  display: grid;
  justify-items: center;
  gap: 1rem;
  padding: 4rem 1rem;
  text-align: center;
}

h1 { font-size: 1.9rem }

h1 .badge {
  margin-inline-start: .75rem;
  font-family: var(--font-sans);
  letter-spacing: 0;
  vertical-align: middle;
}

.verdict { display: flex; flex-wrap: wrap; gap: 0 1rem }

.workspace {
  display: grid;
  grid-template-columns: minmax(0, 1fr) 21.5rem;
  gap: 1.25rem;
  align-items: start;
}

@media (max-width: 60rem) { .workspace { grid-template-columns: minmax(0, 1fr) } }

/* Keeping the plan still. These are the parts that site/src/steadying.stet lists. */

/* 1. Wherever its top is put, the page can be scrolled that far. */
.strut { position: absolute; left: 0; width: 1px; height: 100dvh; visibility: hidden }

/* 2. The header wraps in the same way, and is as tall, whatever its verdict says. */
.floor-title { flex: 1 1 20rem }
.design-title { flex: 1 1 32rem }

@media (max-width: 44rem) { .floor-title .verdict { flex-direction: column } }
@media (max-width: 34rem) { .design-title .verdict { min-height: 2lh; align-content: start } }

/* 3. There's room for a scroll bar, even while there's none. */
:root { scrollbar-gutter: stable }

/* 4. A drag reaches the squares under these. */
.dragging :is([popover], .toast, .deciding) { pointer-events: none }

/* The floor's colors, which its key shares. Each has a contrast of 3 to 1 or more with a partition. */
.shade-0 { background-color: light-dark(#fcfbf8, #1c1b20) }
.shade-1 { background-color: light-dark(#fdf4d7, #2e281f) }
.shade-2 { background-color: light-dark(#fce6ad, #463620) }
.shade-3 { background-color: light-dark(#facf87, #624321) }
.shade-4 { background-color: light-dark(#f6b06c, #7e4a23) }
.shade-5 { background-color: light-dark(#ef8f5e, #964a28) }
.shade-6 { background-color: light-dark(#e4705a, #ab4230) }
.shade-7 { background-color: light-dark(#d94f72, #c73660); color: light-dark(black, white) }
.shade-8 { background-color: light-dark(#b93a96, #c23aa6); color: white }
.shade-9 { background-color: light-dark(#8347d1, #9f66ee); color: light-dark(white, black) }
.square.partition, .swatch.partition { background-color: var(--wall) }

.walkway {
  --stripe: light-dark(#3a4a8030, #c4ccf030);
  background-image: repeating-linear-gradient(135deg, var(--stripe) 0 5%, transparent 5% 12.5%);
}

.walkway:is(.shade-7, .shade-8, .shade-9) { --stripe: #ffffff38 }

/* A square where the selected exhibit would bother nobody. It isn't round, as an exhibit is. */
.offer {
  display: grid;
  flex: none;
  place-items: center;
  min-width: 1.95em;
  height: 1.7em;
  padding-inline: .1em;
  border: 2px solid var(--quiet);
  border-radius: .4em;
  background: var(--card);
  box-shadow: 0 0 0 1px var(--card);
  color: var(--foreground);
  font-size: .85em;
  font-weight: 600;
}

.offer.good { background: var(--quiet); color: var(--card) }

/* An exhibit */
.token {
  display: grid;
  flex: none;
  place-content: center;
  place-items: center;
  width: 2rem;
  height: 2rem;
  border: 2px solid var(--wall);
  border-radius: 50%;
  background: var(--card);
  color: var(--foreground);
  font-size: .72rem;
  font-weight: 700;
  line-height: .9;
  white-space: nowrap;
}

.token small { color: inherit; font: inherit; font-size: .85em }

.token.mine {
  border-color: var(--primary);
  background: var(--primary);
  color: var(--primary-foreground);
}

.swatch {
  position: relative;
  flex: none;
  width: 1.1rem;
  height: 1.1rem;
  border: 1px solid var(--border);
}

/* The outline of an exhibit that a preview has moved away. It takes the color of its square's text. */
.leaving { border: 2px dashed; border-radius: 50% }

/* What else a square and the key both draw */
.excess {
  padding: .15em .35em;
  border: 1.5px solid white;
  border-radius: 1em;
  background: var(--too-loud);
  color: white;
  font-size: .8em;
  font-weight: 700;
  line-height: 1;
}

/* No shade is near an entrance's color, and one of its two rims stands out on each. */
.door {
  display: grid;
  place-content: center;
  place-items: center;
  border: 1.5px solid black;
  background: var(--visitor);
  color: black;
}

.door svg { width: .85rem; height: .85rem }

/* Dots in the color of the square's text, so that its shade and a walkway's stripes still show. */
.square-out-of-reach {
  background-image: radial-gradient(currentColor 20%, transparent 26%);
  background-size: 25% 25%;
}

.exhibit-out-of-reach { background: repeating-linear-gradient(45deg, black 0 10%, #ffd900 10% 20%) }

/* The panels beside the floor */
.panel {
  display: grid;
  grid-template-columns: minmax(0, 1fr);
  gap: .6rem;
  padding: 1rem;
  overflow-wrap: anywhere;
}

.panel h2 { margin: 0; font-size: 1.2rem }
.panel p { margin: 0; font-size: .875rem }
.entries { margin: 0 -.5rem; padding: 0; list-style: none }
.entries:empty { display: none }
.entries li { margin: 0 }

.entry {
  display: flex;
  align-items: center;
  gap: .65rem;
  width: 100%;
  padding: .4rem .5rem;
  border-radius: var(--radius);
}

a.entry { align-items: start; color: inherit; text-decoration: none }
.entry:is(a, button):hover { background: var(--muted) }
.entry .badge { flex: none }
.words { display: grid; flex: 1; min-width: 0; line-height: 1.3; text-align: start }
.words strong { font-weight: 600 }
.words small { color: var(--muted-foreground) }

/* An exhibit's name can be wider than a phone. */
.swaps [role=menuitem] { height: auto; padding-block: .4rem; white-space: normal }
.swaps .words { max-width: 14rem; overflow-wrap: anywhere }
dialog.confirm, .toast { overflow-wrap: anywhere }

.news {
  display: grid;
  gap: .4rem;
  margin: 0;
  padding: 0;
  list-style: none;
  font-size: .825rem;
  line-height: 1.35;
}

.news li { margin: 0 }
.news time { color: var(--muted-foreground); white-space: nowrap }

/* Signing in */
.welcome {
  display: grid;
  grid-template-columns: repeat(auto-fit, minmax(min(100%, 20rem), 1fr));
  gap: 2rem 3rem;
  align-items: center;
  max-width: 64rem;
  min-height: 92dvh;
  margin-inline: auto;
  padding: 2rem 1rem;
}

.welcome h1 { font-size: 2.4rem }
.sign-in { width: 100%; max-width: 24rem; margin-inline: auto }
.signed-out { visibility: hidden }
.sign-in-again { width: 26rem; border: 0; background: none; box-shadow: none }
.sign-in-again[open] { display: grid; gap: 1rem }
.sign-in-again > .row { order: -1 }
.sign-in-again::backdrop { background: var(--background) }
fieldset[name=code] { display: contents }
