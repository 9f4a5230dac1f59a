/* The verdict changes during a drag. If that changed how the header wraps, the plan would move. */
hgroup { flex: 1 1 20rem }

@media (max-width: 44rem) { hgroup :global(.verdict) { flex-direction: column } }
