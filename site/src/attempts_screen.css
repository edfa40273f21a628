.scores { padding: .5rem; list-style: none }
li { position: relative; display: grid; grid-template-columns: 13rem minmax(0, 1fr) 8.5rem; gap: .4rem 1rem; align-items: center; padding: .7rem 1rem; border-radius: var(--radius) }
li:hover { background: var(--background) }
li div { display: grid; overflow-wrap: anywhere }
li .badge { justify-self: end }

/* The link covers its row. */
li a { color: inherit; font-weight: 700; text-decoration: none }
li a::after { content: ""; position: absolute; inset: 0 }

.result { display: flex; align-items: center; gap: .4rem; height: 2rem; font-weight: 600; white-space: nowrap }
.bar { justify-content: end; min-width: fit-content; padding-inline: .7rem; border-radius: 7px; background: light-dark(#f6d3c8, #5c2c22) }
.best .bar { background: #3f7a36; color: white }
.outdated .bar { background: var(--secondary); color: var(--muted-foreground) }

@media (max-width: 40rem) {
  li { grid-template-columns: 1fr auto }
  .result { grid-area: 2 / 1 / auto / -1 }
}
