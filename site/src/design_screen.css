.toolbar { display: flex; flex-wrap: wrap; align-items: center; gap: .75rem }
.toolbar hgroup { margin-inline-end: auto }
.pair { display: grid; grid-template-columns: 1fr 1fr; gap: .75rem }
.workspace :global(.square) { cursor: crosshair }
