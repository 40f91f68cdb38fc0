/* The height is fixed, so that the office doesn't shift under the pointer when the words change.
   On a screen that's too short for both, the office scrolls under this bar. */
.controls { position: sticky; bottom: 0; display: flex; align-items: center; gap: 0.5rem 1rem; height: 6rem; padding: 0 1rem; background: white; border-top: 2px solid var(--ink); outline: none }

:global(.stage) { --two-row-height: 8.75rem }

/* A move or a spot that the keyboard reaches is scrolled clear of the bar, at its tallest. */
:global(.move), :global(.spot) { scroll-margin-bottom: calc(var(--two-row-height) + 0.25rem) }

.news { position: relative; flex: 1 }
.report { line-height: 1.3; overflow-wrap: anywhere }
.report :global(strong) { font: 700 1.3rem / 1.3 var(--font-heading) }
.report :global(p) { margin: 0.15rem 0 0; font-size: 0.9rem; color: var(--muted-foreground) }
.report :global(.won) { color: var(--quiet) }

.buttons { display: flex; gap: 0.4rem }
.buttons > :global(*) { min-height: 2.6rem; white-space: nowrap }

/* Laptop, or low. All the layouts are listed in style.css. */
@media (width < 77rem), (height < 31.25rem) {
  .controls { flex-direction: column; align-items: stretch; gap: 0; height: var(--two-row-height); padding: 0.6rem }
  .report :global(strong) { font-size: 1.15rem }
  .buttons > :global(*) { flex: auto; padding-inline: 0.4rem }
}

/* Narrow. */
@media (width < 30rem) {
  /* A long name can take the headline onto a second line. */
  :global(.stage.named) { --two-row-height: 10.25rem }

  .buttons :global(svg) { display: none }
  .buttons > :global(*) { padding-block: 0; font-size: 0.9rem; line-height: 1.1; white-space: normal }
}

/* Low, and wider than a phone. The bar goes in the column that app.css makes for it. */
@media (height < 31.25rem) and (width >= 37.5rem) {
  .controls { top: 0; grid-area: 1 / 2 / -1; flex-direction: column; align-items: stretch; height: 13.25rem; padding: 0.6rem; border: 0; background: none }
  .buttons { display: grid; grid-template-columns: 1fr 1fr }
  .buttons > :global(*) { padding-block: 0; line-height: 1.1; white-space: normal }
}
