.shelf { display: grid; grid-template-columns: repeat(auto-fill, minmax(12rem, 1fr)); gap: .6rem; padding: 0; list-style: none }
.shelf:empty { display: none }
.shelf li { display: flex; align-items: center; gap: .7rem; padding: .6rem .8rem; border-radius: var(--radius); background: var(--background) }
.shelf div { display: grid; flex: 1; overflow-wrap: anywhere }
.shelf small { color: var(--muted-foreground) }
.count { font: 700 1.5rem var(--font-heading); color: var(--primary-text) }
.hands-on { display: block }
.offer button { justify-self: start; max-width: 100%; height: auto; padding-block: .4rem; white-space: normal; overflow-wrap: anywhere; text-align: start }
