.help { display: grid; gap: 0.9rem; line-height: 1.4 }
p, ol, figure { margin: 0 }
ol { display: grid; gap: 0.3rem; padding-left: 1.3rem }

.examples { display: grid; grid-template-columns: repeat(3, 1fr); gap: 0.6rem; padding: 0.6rem; border-radius: 0.8rem; background: var(--paper); text-align: center }
svg { width: 100%; max-width: 6.5rem; margin: auto }
figcaption { font-size: 0.85rem; line-height: 1.25; color: var(--ink) }

.legend { display: flex; flex-wrap: wrap; justify-content: center; gap: 0.1rem 1.2rem; margin: 0; padding: 0.15rem 0.3rem 0.35rem; list-style: none; font-size: 0.8rem; color: var(--muted-foreground) }
.legend li { margin: 0 }
.legend b { padding: 0.05rem 0.35rem; border-radius: 1rem; color: white }
.legend i { font-weight: 700; color: var(--ink) }
.eager { background: var(--alarm) }
.picky { background: var(--ink) }
.count { background: #6b6980 }

/* Phone. All the layouts are listed in style.css. */
@media (width < 37.5rem) {
  .legend { column-gap: 0.6rem; font-size: 0.72rem }
}
