.legend {
  display: flex;
  flex-wrap: wrap;
  gap: .5rem 1.1rem;
  margin: 0;
  padding: 0 0 0 1.25rem;
  font-size: .8rem;
  overflow-wrap: anywhere;
}

.legend :global(li) { display: flex; align-items: center; gap: .4rem; min-width: 0; margin: 0 }
.legend li:first-child { white-space: nowrap }
.scale { display: flex; overflow: hidden; border: 1px solid var(--border); border-radius: 4px }
.scale span { width: 2.1rem; font-size: .7rem; text-align: center }
