.day-header { display: flex; flex-wrap: wrap; align-items: end; justify-content: space-between; gap: 1rem }
nav { display: flex; gap: 2px; padding: 4px; border-radius: 14px; background: var(--secondary) }
nav a { display: flex; align-items: center; gap: .4rem; padding: .5rem .9rem; border-radius: 10px; color: var(--muted-foreground); font-weight: 600; text-decoration: none }
nav a:hover { color: var(--foreground) }
nav a[aria-current] { background: var(--card); color: var(--primary-text); box-shadow: 0 1px 3px #0002 }

@media (max-width: 40rem) {
  nav { width: 100% }
  nav a { flex: 1; flex-direction: column; gap: .1rem; padding: .4rem 0; font-size: .8rem }
}

@media print {
  nav { display: none }
}
