.controls { gap: .5rem 1.25rem; font-size: .9rem }
.zoom { display: flex; align-items: center; gap: .5rem }
.zoom input { width: 6rem }

.scroller { overflow-x: auto; padding-bottom: .4rem }
.lanes { --names: 10.5rem; position: relative }
.lanes hr { margin: .5rem 0 }
.lane { display: grid; grid-template-columns: var(--names) minmax(0, 1fr) }
.person { height: 4.4rem }
.piece { height: 3.3rem }
.pot { min-height: 2.7rem }
.track { position: relative }

/* The names stay put while the day scrolls under them. */
.who { position: sticky; left: 0; z-index: 3; display: flex; align-items: center; gap: .5rem; padding-right: .5rem; background: var(--card) }
.who div { display: grid; min-width: 0 }
.who strong, .who span { overflow: hidden; text-overflow: ellipsis; white-space: nowrap }
.who small, .piece .who { color: var(--muted-foreground); font-size: .78rem; line-height: 1.2 }

/* A chore that cooks hangs from its person's lane, by a line of their color. */
.pot .who div { width: 100%; margin-left: 1rem; padding: .2rem 0 .2rem .5rem; border-left: 3px solid var(--solid); font-size: .78rem; line-height: 1.2; overflow-wrap: anywhere }

.axis .track { display: flex; height: 1.5rem; overflow: hidden }
.tick { flex: none; container-type: inline-size }
.tick span { display: flex; align-items: center; min-width: min-content; min-height: 100%; padding-left: .3rem; border-left: 1px solid var(--input); color: var(--muted-foreground); font-size: .75rem; line-height: 1 }

/* The day may end too soon after its last tick for that to show a whole time. */
@container (max-width: 3.75rem) {
  .tick:last-child span { display: none }
}

.block { position: absolute; inset-block: .55rem .25rem; display: flex; align-items: center; justify-content: center; border-radius: 7px; outline: 1px solid var(--card); outline-offset: -1px; transition: opacity .2s }
.block span { position: relative; display: -webkit-box; -webkit-box-orient: vertical; -webkit-line-clamp: 3; padding: 0 .5em; overflow: hidden; font-size: .72rem; line-height: 1.15; text-align: center; text-overflow: ellipsis }
.block b { position: absolute; top: -.55rem; left: 1px; z-index: 1; min-width: 1.1rem; border-radius: 1rem; background: var(--foreground); color: var(--background); font-size: .65rem; line-height: 1.1rem; text-align: center }
.person .block { padding-top: .5rem }
.piece .block { inset-block: 2px }
.piece .block b, .pot .block b { display: none }
.pot .block { inset-block: .15rem; max-height: 2.4rem }
.pot .block span { margin-inline: 3px; -webkit-line-clamp: 2 }
.block i { position: absolute; inset-block: 0; right: 0; box-shadow: none }
.chain-only .block:not(.on-chain) { opacity: .2 }

/* The “…” after a centered line hangs into the padding, and a short block can't spare that much. */
@container (max-width: 3.5rem) {
  .block span { padding: 0 3px; text-align: start }
}

/* A sliver has no room for its label, which is in its tooltip too. */
.block { container-type: inline-size }
@container (max-width: 1.6rem) {
  .block span { display: none }
}

/* Covers what a replay hasn't reached. */
.veil { position: absolute; inset: 1.5rem 0 0 var(--names); z-index: 2; pointer-events: none }
.veil div { position: absolute; inset-block: 0; right: 0; border-left: 2px solid var(--primary); background: color-mix(in srgb, var(--card) 88%, transparent) }

.works { background: var(--tint); color: var(--ink) }
.on-chain { background: var(--solid); color: white }
.cooks { background-image: radial-gradient(color-mix(in srgb, var(--solid) 35%, transparent) 1.2px, #0000 1.6px); background-size: 7px 7px; box-shadow: inset 0 0 0 2px var(--solid) }
.block.cooks:not(.on-chain) { color: var(--ink) }
.cooks.on-chain, .on-chain .cooks { background-image: radial-gradient(#fff4 1.2px, #0000 1.6px) }
.queues { --stripe: light-dark(#f3c463, #7a5610); background-color: var(--warning-soft); color: var(--foreground) }
.waits { --stripe: var(--secondary); color: var(--muted-foreground) }
.stuck { --stripe: light-dark(#f5bcb4, #66241e); background-color: var(--destructive-soft); color: var(--foreground) }
.queues, .waits, .stuck { background-image: repeating-linear-gradient(135deg, var(--stripe) 0 3px, #0000 3px 7px); font-style: italic }

.legend { gap: .4rem 1.25rem; padding: 0; list-style: none; color: var(--muted-foreground); font-size: .8rem }
.legend li { display: flex; align-items: center; gap: .4rem }
.legend i { width: 1.4rem; height: .9rem; border: 1px solid var(--border); border-radius: 4px }

@media (max-width: 40rem) {
  .lanes { --names: 6.2rem }
  .who { font-size: .85rem }
  .who small { font-size: .7rem }
  .pot .who div { margin-left: 0; padding-left: .3rem }
  .overview .block span { display: none }
  .who :global(.face) { display: none }
}
