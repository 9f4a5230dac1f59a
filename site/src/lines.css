.paths {
  position: absolute;
  inset: 0;
  z-index: 1;
  width: 100%;
  height: 100%;
  pointer-events: none;
}

/* A route goes over the offers and entrances, which would hide it on small squares. */
.paths.raised { z-index: 2 }

/* Each line has a rim, so that there's a dark color and a light one to stand out on any shade. */
.paths, .sample { fill: none; stroke: light-dark(#1e2178, #dfe3ff); stroke-linejoin: round }
.rim { stroke: var(--card) }
.route { stroke-linecap: round; stroke-dasharray: 0 .25 }
.route .rim { stroke: black; stroke-width: .23 }
.route .dots { stroke: var(--visitor); stroke-width: .15 }
.sample { flex: none; width: 2.3rem; height: .8rem }
