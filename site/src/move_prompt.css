.move {
  display: grid;
  gap: .5rem;
  padding: .75rem;
  border-radius: var(--radius);
  background: var(--muted);
}

/* Here the panel is below the floor, so the question is held where it can be seen. */
@media (max-width: 60rem) {
  .deciding {
    position: fixed;
    inset: auto 1rem 4.5rem;
    z-index: 5;
    background: var(--card);
    box-shadow: 0 0 0 1px var(--border), 0 6px 24px #0004;
  }
}
