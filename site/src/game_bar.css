.lost { color: var(--alarm) }

/* This leaves room for the Endless stamp. */
:global(.report) .lost + p { min-height: 2.4rem; margin: 0 7rem 0 0 }

.for-fingers { display: none }

@media (any-pointer: coarse) {
  .for-fingers { display: inline; font-weight: 600 }
}
