:global(.report) .refusal { color: var(--alarm); font-weight: 600 }
