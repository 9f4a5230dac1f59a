.toolbar { display: flex; flex-wrap: wrap; align-items: center; gap: .75rem }

@media (max-width: 34rem) {
  .segmented button { flex-direction: column; gap: .15rem; padding: .3rem .4rem; font-size: .75rem }
}

.pair { display: grid; grid-template-columns: 1fr 1fr; gap: .75rem }
.workspace :global(.square) { cursor: crosshair }
