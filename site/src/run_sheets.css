ul { padding: 0; list-style: none }
li { display: grid; grid-template-columns: minmax(4.75rem, auto) 1fr auto; gap: .75rem; padding-block: .5rem; border-bottom: 1px solid var(--border); font-weight: 600; overflow-wrap: anywhere }
li.muted { font-weight: 400 }
li small { display: block; font-weight: 400 }

@media screen {
  h3, .sheet:not(.selected) { display: none }
}

@media print {
  .sheets { padding: 0; border: 0 }
  .panel { display: grid; grid-template-columns: 1fr 1fr; gap: 2rem }
  .sheet { break-inside: avoid }
}
