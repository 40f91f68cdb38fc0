@import "stet/look";

@palette { color: #2a5bd7; gray: warm }

/* The layouts. A large window has the thread beside the office, and a bar of one row. Each line
   below is a change from that, and the changes add up. The @media rules are in the sheets in src/,
   beside what they change, and each is headed by its name from this list.

   Name      Below              In           What changes, and why
   laptop    77rem (1232px)     bar          The bar has two rows, or its words would be squeezed.
   small     75rem (1200px)     editor       Each tool's label goes under its sign, so five fit a row.
   tablet    56.25rem (900px)   app, thread  The thread goes below, to leave the office its width.
   phone     37.5rem (600px)    app, help    The editor and the key shrink, to save height.
   narrow    30rem (480px)      bar, inbox   The buttons drop their icons, a storm with names has a
                                             taller bar, and the Inbox puts a result under its
                                             subject, since none of those would fit across.
   tiny      23.4375rem (375px) thread       Moves, Par, Best and Replies shrink, to share a row.
   low       31.25rem (500px)   app, bar,    The bar has two rows, and the thread a fixed height. Unless
             in height          thread       it's also a phone's width, the thread goes below and the
                                             bar beside the office, which it would otherwise cover.

   These are in rem, like the sizes that they make room for, so they move with the browser's font
   size. The pixels are for the usual 16. Two more changes are made elsewhere:
   - Below 600 pixels, at any font size, src/board.stet stands a wide office on its end.
   - At 48rem (768px) and below, Stet's look hides the top bar's `wide-only` words.

   If you move one, move it in src/screens.tests, and in test/large_text.py if it's there. */

:root {
  --ink: #27243a;
  --paper: #f3eddf;
  --sheet: #fffdf8;
  --sticky-note: #fff5cf;
  --rule: #e2dac6;
  --alarm: #cf2e3c;
  --typing: #ffd84d;
  --quiet: #1b7a55;
  --font-heading: Georgia, "Liberation Serif", serif;
}

html, body, .app { background: var(--paper); color: var(--ink) }

h2 { font-family: var(--font-heading) }
button:not(.ghost), .button { border: 2px solid var(--ink); border-radius: 0.6rem; font-weight: 600 }
button:not(.ghost, .primary) { background: white }
button:not(.ghost, .primary, :disabled):hover { background: var(--sticky-note) }

/* At the foot of the window, a toast would cover the bar's buttons. */
.toasts { --toasts-inset: 4rem 1rem auto auto }
.toast { border: 2px solid var(--ink); background: var(--sticky-note); font-weight: 600 }

/* What floats above the office lets the pointer through, and gives way to a move that it reaches. */
.floating-panel, .toasts, .toast { pointer-events: none }
.toast-dismiss { pointer-events: auto }
.app:has(.move:hover) .floating-panel { visibility: hidden }
.app:has(.move:hover) .toast { opacity: 0.25 }

.list-0 { --list: #0d8577 }
.list-1 { --list: #c25a0c }
.list-2 { --list: #7d4fd3 }
.list-3 { --list: #2468cf }
.list-4 { --list: #c2358a }
.list-5 { --list: #647d12 }

@media (prefers-reduced-motion: reduce) {
  * { animation: none !important; transition: none !important }
}
