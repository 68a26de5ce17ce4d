.patterns { display: grid; grid-template-columns: repeat(auto-fill, minmax(min(21rem, 100%), 1fr)); grid-auto-rows: max-content; gap: 0.75rem; max-height: 15rem; overflow-y: auto }
.patterns button { display: grid; grid-template-columns: minmax(0, 1fr); gap: 0.4rem; padding: 0.75rem 1rem; border: 1px solid var(--border); border-radius: 0.75rem; background: var(--card); outline-offset: -2px; text-align: start }
.patterns button[aria-pressed="true"] { border-color: var(--primary); box-shadow: inset 0 0 0 1px var(--primary) }
.patterns :global(.pattern) { flex-direction: column }
.patterns .row { min-height: 1.5rem }

.preview { --gap: 0.75rem; outline: none }
h2 :global(.pattern) { font-size: 1.05rem; font-weight: 500 }
.verdict { color: var(--muted-foreground) }
