.tools { display: flex; flex-wrap: wrap; justify-content: center; gap: 0.4rem; padding: 0.3rem 0.5rem 0.6rem }
.tools button { gap: 0.4rem; padding-inline: 0.6rem }
.tools button[aria-pressed="true"], .tools button[aria-pressed="true"]:hover { background: var(--typing); color: var(--ink); box-shadow: inset 0 0 0 1px var(--ink) }

.sign { display: grid; flex: none; place-items: center; min-width: 2rem; height: 1.4rem; border-radius: 1rem; font-size: 0.8rem; font-weight: 700 }
.for-list { background: #0d8577; color: white }
.for-picky { background: var(--ink); color: white }
.for-eager { background: var(--alarm); color: white }
.for-wrote { background: #dcdbe6; font-style: italic }

aside { background: white; border: 2px solid var(--ink); border-radius: 1rem; overflow-y: auto }
header { display: grid; gap: 0.25rem; padding: 0.9rem 1rem 0.75rem; border-bottom: 1px solid var(--rule) }
h2 { margin: 0 0 0.3rem; font-size: 1.25rem; line-height: 1.2 }
input { width: 100%; min-width: 0 }
.names { display: grid; grid-template-columns: repeat(auto-fill, minmax(7.5rem, 1fr)); gap: 0.4rem 0.6rem; padding: 0.75rem 1rem; border-bottom: 1px solid var(--rule) }
.names label { gap: 0.1rem }
h3 { grid-column: 1 / -1; margin: 0; font-size: 1rem }
h3 small { font: 400 0.8rem var(--font-sans); color: var(--muted-foreground) }
ol { display: grid; gap: 0.3rem; margin: 0.9rem 1rem; padding-left: 1.3rem; font-size: 0.9rem; line-height: 1.35 }
p { margin: 0.9rem 1rem; font-size: 0.85rem; line-height: 1.35; color: var(--muted-foreground) }

/* Small. All the layouts are listed in style.css. */
@media (width < 75rem) {
  .tools { flex-wrap: nowrap; gap: 0.2rem; padding-inline: 0.25rem }
  .tools button { flex: 0 1 7rem; flex-direction: column; justify-content: start; gap: 0.15rem; min-width: 0; height: auto; padding: 0.3rem 0.1rem; font-size: 0.7rem; line-height: 1.1; white-space: normal }
}
