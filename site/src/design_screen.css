.toolbar { display: flex; flex-wrap: wrap; align-items: center; gap: .75rem }

/* The verdict changes during a drag, so it has room to, or the plan would move under the pointer. */
.toolbar hgroup { flex: 1 1 32rem }

@media (max-width: 34rem) {
  .toolbar :global(.verdict) { min-height: 2lh; align-content: start }
  .segmented button { flex-direction: column; gap: .15rem; padding: .3rem .4rem; font-size: .75rem }
}

.pair { display: grid; grid-template-columns: 1fr 1fr; gap: .75rem }
.workspace :global(.square) { cursor: crosshair }
