.days { display: grid; grid-template-columns: repeat(auto-fill, minmax(min(100%, 20rem), 1fr)); gap: 1rem; padding: 0; list-style: none }
.days li { position: relative; padding-top: 2.6rem; overflow: hidden }
.days li:hover { border-color: var(--primary) }

/* A strip of tablecloth */
.days li::before {
  content: ""; position: absolute; inset: 0 0 auto; height: 24px;
  background: repeating-linear-gradient(90deg, #d6402b66 0 8px, #0000 8px 16px), repeating-linear-gradient(#d6402b66 0 8px, #0000 8px 16px);
}

/* The title's link covers its card. */
.days a { color: inherit; text-decoration: none; overflow-wrap: anywhere }
.days a::after { content: ""; position: absolute; inset: 0 }
.days .row { --gap: .25rem }
.empty .scene { max-width: 26rem; margin-bottom: .75rem }
