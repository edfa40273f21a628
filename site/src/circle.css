.circle { border: 2px solid var(--destructive) }
ul { padding-inline-start: 1.2rem; list-style: disc; line-height: 1.7 }
