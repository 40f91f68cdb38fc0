.app { display: flex; flex-direction: column; height: 100dvh; min-height: 38rem; max-width: 100rem; margin: auto; padding: 0 1rem 1rem }

header { display: flex; align-items: center; gap: 0.5rem; padding: 0.6rem 0 }
h1 { margin: 0 auto 0 0; font-size: 1.65rem; color: var(--ink); white-space: nowrap }

main { flex: 1; min-height: 0; display: grid; grid-template: minmax(0, 1fr) / minmax(0, 1fr) 22rem; gap: 1rem }

.stage { display: flex; flex-direction: column; background: var(--sheet); border: 2px solid var(--ink); border-radius: 1rem; overflow: clip }
.floor { position: relative; flex: 1; min-height: 0; padding: 0.5rem; background: radial-gradient(var(--rule) 1px, transparent 1.5px) center / 22px 22px }

.advice { display: flex; align-items: center; gap: 0.8rem; margin: 0; padding: 0.6rem 1rem; background: var(--sticky-note); border-bottom: 1px solid var(--rule); font-size: 0.95rem; line-height: 1.3 }
.advice b { flex: none; padding: 0.2rem 0.6rem; border-radius: 1rem; background: var(--ink); color: white; font-size: 0.85rem }
.waiting { padding: 0 0.45rem; border-radius: 1rem; background: var(--alarm); color: white; font-size: 0.8rem; font-weight: 700 }

main.notice { display: flex; flex-direction: column; align-items: center; justify-content: center; gap: 0.8rem; padding: 3rem 1rem; background: var(--sheet); border: 2px solid var(--ink); border-radius: 1rem; text-align: center }
.notice h2, .notice p { margin: 0 }
.notice h2 { font-size: 1.5rem }

.overlay { width: 38rem; border: 2px solid var(--ink) }
.title { display: flex; align-items: center; justify-content: space-between }
.title h2 { margin: 0; font-size: 1.5rem }

/* Tablet. All the layouts are listed in style.css. */
@media (width < 56.25rem) {
  .app { height: auto; padding: 0 0.5rem 0.5rem }
  header { gap: 0.15rem }
  header img { width: 1.75rem }
  h1 { font-size: 1.15rem; white-space: normal }
  .advice { display: block; padding: 0.5rem 0.6rem; font-size: 0.85rem }
  .advice b { margin-right: 0.4rem; padding-block: 0.05rem }
  main { display: flex; flex-direction: column }
  .stage { height: clamp(38rem, 100dvh - 4.5rem, 56rem) }
  .floor { padding: 0.25rem }
}

/* Phone. The honeycomb is never stood on its end, so it needs less height than a game does. */
@media (width < 37.5rem) {
  .building { height: auto }
  .building .floor { flex: none }
}

/* Low, as on a phone that's on its side. This makes a column for the bar. */
@media (height < 31.25rem) and (width >= 37.5rem) {
  .app { height: auto }
  main { display: flex; flex-direction: column }
  .stage { display: grid; grid-template: auto minmax(0, 1fr) auto / minmax(0, 1fr) 17rem; height: max(22rem, 100dvh - 1rem) }
}
