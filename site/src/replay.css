.replay { display: grid; grid-template-columns: 6.5rem 1fr minmax(5.5rem, auto); align-items: center; gap: 1rem }
.replay strong { font: 700 1.2rem var(--font-heading); text-align: end; white-space: nowrap }
.snapshot { display: grid; grid-template-columns: repeat(auto-fit, minmax(14rem, 1fr)); gap: .5rem; padding: 0; list-style: none }
li { display: flex; align-items: center; gap: .6rem; min-height: 4.75rem; padding: .4rem .75rem; border: 1px dashed var(--input); border-radius: var(--radius); transition: background .2s }
li div { display: grid; overflow-wrap: anywhere }
.busy { border-color: transparent; background: var(--tint); color: var(--ink) }
.cooking { font-style: italic }
