@import "stet/look";

/* What every screen shares. A view's own styles are in the .css file next to it. */
@palette { color: #c23522; gray: warm }

:root {
  --background: light-dark(#fdf9f2, #130f0d);
  --font-heading: "Iowan Old Style", "Palatino Linotype", Palatino, Georgia, serif;
  --font-size: 15px;
  --radius: 10px;
}

h1 { font-size: clamp(1.6rem, 4vw, 2.2rem); overflow-wrap: anywhere }
h2 { font-family: var(--font-heading); font-size: 1.35rem; font-weight: 700; letter-spacing: 0 }
.card.stack { --gap: .9rem }
.alert { max-width: none }
.tight { --gap: .4rem }
.list > li { align-items: center }
.brand { font-family: var(--font-heading); font-size: 1.1rem }
fieldset .row { column-gap: 1.25rem }
.pair { display: grid; grid-template-columns: repeat(auto-fit, minmax(9rem, 1fr)); gap: 1rem }

.halves { display: grid; grid-template-columns: repeat(auto-fit, minmax(min(100%, 24rem), 1fr)); gap: 1rem; align-items: start }
.invitation { width: 100%; max-width: 30rem; margin-inline: auto }

/* Each relative has a hue, which gives a pale tint, a solid color and an ink for text. */
.color-0 { --hue: 28 }
.color-1 { --hue: 145 }
.color-2 { --hue: 250 }
.color-3 { --hue: 80 }
.color-4 { --hue: 315 }
.color-5 { --hue: 195 }
.color-6 { --hue: 355 }
.color-7 { --hue: 115 }
.color-8 { --hue: 280 }
.color-9 { --hue: 55 }
.color-10 { --hue: 170 }
.color-11 { --hue: 225 }
[class*="color-"] {
  --tint: light-dark(oklch(.92 .055 var(--hue)), oklch(.35 .06 var(--hue)));
  --solid: oklch(.53 .14 var(--hue));
  --ink: light-dark(oklch(.33 .09 var(--hue)), oklch(.93 .04 var(--hue)));
}
.face { background: var(--solid); color: white }
.name-tag { display: inline-flex; align-items: center; gap: .5rem; min-width: 0; overflow-wrap: anywhere }

/* One relative's numbered list. */
.notepad { border-top: 5px solid var(--solid); counter-reset: chore }
.notepad .chore { position: relative; padding-inline-start: 2rem }
.notepad .chore::before {
  content: counter(chore); counter-increment: chore; position: absolute; top: .3rem; inset-inline-start: 0;
  width: 1.4rem; border-radius: 50%; background: var(--tint); color: var(--ink);
  font-size: .75rem; font-weight: 700; line-height: 1.4rem; text-align: center;
}

/* The red band that says how things stand. */
.banner { display: flex; flex-wrap: wrap; align-items: center; gap: 1rem 2.25rem; padding: 1.25rem 1.5rem; border-radius: 16px; background: linear-gradient(110deg, #a92b1b, #c2412a); color: white; overflow-wrap: anywhere }
.banner hgroup { flex: 1 1 15rem }
.banner h2 { font-size: 1.75rem }
.banner :is(p, small, dt) { color: #fff0e8 }
.banner dl { display: flex; flex-wrap: wrap; gap: .5rem 1.75rem }
.banner dl div { display: block }
.banner dt { font-size: .8rem }
.banner dd { font: 700 1.35rem var(--font-heading) }
.banner :is(button, .button) { min-height: 2.7rem; padding-inline: 1.1rem; background: #fffaf0; color: #8f2314; font-weight: 700; outline-color: white }

@media print {
  :root { --background: white }
  .screen-only, .shell > header, .banner :is(button, .button) { display: none }
  .banner, .banner :is(p, small, dt) { padding: 0; background: none; color: black }
}

/* Signing in */
.welcome { display: grid; grid-template-columns: repeat(auto-fit, minmax(min(100%, 20rem), 1fr)); gap: 2rem 3rem; align-items: center; align-content: center; min-height: 100dvh; max-width: 66rem; margin-inline: auto; padding: 1.25rem }
.scene { width: 100%; border-radius: 16px }
.sign-in { width: 100%; max-width: 24rem; margin-inline: auto }
.signed-out { visibility: hidden }
.sign-in-again { width: 26rem; border: 0; background: none; box-shadow: none }
.sign-in-again[open] { display: grid; gap: 1rem }
.sign-in-again > .row { order: -1 }
.sign-in-again::backdrop { background: var(--background) }
fieldset[name=code] { display: contents }
