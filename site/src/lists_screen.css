.last-attempt { padding-block: .5rem }
.last-attempt > button { justify-content: start; width: 100%; font-weight: 600 }
.board { display: grid; grid-template-columns: minmax(0, 25rem) minmax(0, 1fr); gap: 1rem; align-items: start }
.others { display: grid; grid-template-columns: repeat(auto-fill, minmax(min(100%, 19rem), 1fr)); gap: 1rem; align-items: start }
.unclaimed { grid-column: 1 / -1 }
.unclaimed ul { display: grid; grid-template-columns: repeat(auto-fill, minmax(min(100%, 17rem), 1fr)); gap: .5rem; padding: 0; list-style: none }
.unclaimed li { display: flex; align-items: center; gap: .5rem; padding: .6rem .75rem; border-radius: var(--radius); background: var(--background) }
.brought-back { color: var(--primary-text) }
.theirs li { flex-wrap: nowrap; gap: .5rem }
ol:empty { display: none }

@media (max-width: 50rem) {
  .board { grid-template-columns: minmax(0, 1fr) }
}
