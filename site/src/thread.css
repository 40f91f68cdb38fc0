aside { display: flex; flex-direction: column; background: white; border: 2px solid var(--ink); border-radius: 1rem; overflow: clip }

header { padding: 0.9rem 1rem 0.75rem }
h2 { margin: 0 0 0.3rem; font-size: 1.25rem; line-height: 1.2; text-wrap: wrap; overflow-wrap: anywhere }
h2 span { color: var(--alarm) }
p { margin: 0; font-size: 0.9rem; line-height: 1.35 }
.offers { display: flex; flex-wrap: wrap; gap: 0.4rem; margin-top: 0.6rem }
.offers a { background: white }
.offers a:hover { background: var(--sticky-note) }

dl { display: flex; flex-wrap: wrap; justify-content: space-between; column-gap: 0.5rem; margin: 0; padding: 0.4rem 1rem; border-block: 1px solid var(--rule); background: var(--sheet) }
dl div { display: flex; align-items: baseline; gap: 0.4rem }
dt { font-size: 0.85rem; color: var(--muted-foreground) }
dd { margin: 0; font-size: 1.5rem; font-weight: 700; font-variant-numeric: tabular-nums }

.messages { flex: 1; min-height: 0; padding: 0 1rem 0.75rem; overflow-y: auto; border-top: 1px solid var(--rule); outline-offset: -3px }
h3 { display: flex; align-items: center; gap: 0.5rem; margin: 0.8rem 0 0.3rem; font: 600 0.75rem var(--font-sans); color: var(--muted-foreground) }
h3::after { content: ""; flex: 1; border-top: 1px solid var(--rule) }

article { padding: 0.3rem 0; font-size: 0.9rem; overflow-wrap: anywhere; animation: arrive 0.3s }
article.yours { margin: 0.4rem 0 0.3rem 2rem; padding: 0.45rem 0.7rem; background: #e6efff; border-radius: 0.7rem 0.7rem 0.1rem }
.address { font-size: 0.8rem; color: var(--muted-foreground) }
.address b { color: var(--ink) }
.address span { color: var(--list); font-weight: 600 }

@keyframes arrive { from { opacity: 0 } }

/* Tiny. All the layouts are listed in style.css. */
@media (width < 23.4375rem) {
  dl div { gap: 0.25rem }
  dd { font-size: 1.15rem }
}

/* Tablet, or low. */
@media (width < 56.25rem), (height < 31.25rem) {
  .messages { flex: none; height: 18rem }
}
