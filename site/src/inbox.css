.today, .result { display: flex; flex-wrap: wrap; align-items: center; gap: 0.3rem 0.7rem }
.today:has(.result) { flex: auto }

ol { margin: 0; padding: 0; list-style: none }
li { margin: 0; border-bottom: 1px solid var(--rule) }
li a { display: flex; align-items: center; gap: 0.7rem; padding: 0.5rem; color: var(--ink); text-decoration: none; font-weight: 400 }
li a:hover, li a[aria-current] { background: var(--sticky-note) }

.place { flex: none; width: 1.7rem; border-radius: 50%; background: var(--quiet); color: white; font: 700 0.85rem / 1.7rem var(--font-sans); text-align: center }
.subject { flex: 1; line-height: 1.2 }
.unsolved .place { background: var(--alarm) }
.unsolved .subject { font-weight: 700 }
small { white-space: nowrap; color: var(--muted-foreground) }

/* Narrow. All the layouts are listed in style.css. */
@media (width < 30rem) {
  li a { display: grid; grid-template-columns: auto 1fr auto; row-gap: 0; padding-inline: 0 }
  .place, li :global(.mugs) { grid-row: span 2 }
  li small { grid-area: 2 / 2 }
}
