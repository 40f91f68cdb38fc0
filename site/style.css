@import "stet/look";

@palette { color: #2a5bd7; gray: warm }

:root {
  --ink: #27243a;
  --paper: #f3eddf;
  --sheet: #fffdf8;
  --sticky-note: #fff5cf;
  --rule: #e2dac6;
  --alarm: #cf2e3c;
  --typing: #ffd84d;
  --quiet: #1b7a55;
  --font-heading: Georgia, "Liberation Serif", serif;
}

html, body, .app { background: var(--paper); color: var(--ink) }

h2 { font-family: var(--font-heading) }
button:not(.ghost), .button { border: 2px solid var(--ink); border-radius: 0.6rem; font-weight: 600 }
button:not(.ghost, .primary) { background: white }
button:not(.ghost, .primary, :disabled):hover { background: var(--sticky-note) }

/* At the foot of the window, a toast would cover the bar's buttons. */
.toasts { --toasts-inset: 4rem 1rem auto auto }
.toast { border: 2px solid var(--ink); background: var(--sticky-note); font-weight: 600 }

/* What floats above the office lets the pointer through, and gives way to a move that it reaches. */
.floating-panel, .toasts, .toast { pointer-events: none }
.toast-dismiss { pointer-events: auto }
.app:has(.move:hover) .floating-panel { visibility: hidden }
.app:has(.move:hover) .toast { opacity: 0.25 }

.list-0 { --list: #0d8577 }
.list-1 { --list: #c25a0c }
.list-2 { --list: #7d4fd3 }
.list-3 { --list: #2468cf }
.list-4 { --list: #c2358a }
.list-5 { --list: #647d12 }

@media (prefers-reduced-motion: reduce) {
  * { animation: none !important; transition: none !important }
}
