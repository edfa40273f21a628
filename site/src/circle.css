.circle { border: 2px solid var(--destructive); overflow-wrap: anywhere }
ul { padding-inline-start: 1.2rem; list-style: disc; line-height: 1.7 }
