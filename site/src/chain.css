ol { padding: 0; list-style: none; counter-reset: link }
li { position: relative; display: flex; flex-wrap: wrap; gap: 0 1rem; padding: 0 0 1rem 2.5rem }
li div { flex: 1 1 14rem; overflow-wrap: anywhere }
li p { color: var(--muted-foreground); font-size: .9rem }
li p.avoidable { width: fit-content; margin-top: .15rem; padding: .1rem .5rem; border-radius: 6px; background: var(--warning-soft); color: var(--warning); font-weight: 600 }

/* A numbered bead, and the thread to the next one. */
li::before {
  content: counter(link); counter-increment: link; position: absolute; left: 0; width: 1.6rem;
  border-radius: 50%; background: var(--solid); color: white; font-size: .8rem; font-weight: 700; line-height: 1.6rem; text-align: center;
}
li:not(:last-child)::after { content: ""; position: absolute; inset: 1.6rem auto 0 calc(.8rem - 1.5px); width: 3px; background: var(--solid); opacity: .35 }
