.heading { display: flex; align-items: center; gap: .65rem }
.scores { display: flex; flex-wrap: wrap; gap: .3rem 1.25rem; font-weight: 600 }
.scores span { display: flex; align-items: center; gap: .4rem }
.panel :global(.actions) { --gap: .4rem }
