@import "stet/look";

@palette { color: #0f766e; gray: warm }

:root {
  --font-heading: "Iowan Old Style", Charter, Georgia, serif;
  --font-address: ui-monospace, "SF Mono", Menlo, Consolas, monospace;
  --old: light-dark(#92400e, #f0b775);
  --new: light-dark(#0b665f, #6fdccd);
}

.app { max-width: 78rem; margin-inline: auto; padding: 0 clamp(0.9rem, 3vw, 2rem) 3rem }
.masthead { min-height: 4rem; flex-wrap: nowrap }
.toolbar { --gap: 0.1rem; flex-wrap: nowrap }
.logo { display: flex; gap: 0.5rem; align-items: center; font: 700 1.2rem var(--font-heading); white-space: nowrap }
.logo svg { color: var(--primary-text) }

.address { font-family: var(--font-address); font-size: 0.85rem; overflow-wrap: anywhere }
.pattern { display: inline-flex; flex-wrap: wrap; gap: 0.25em 0.6em; white-space: normal }
.page-cell { padding-block: 0.25rem }
.with-section { white-space: normal }
.headline { font: 700 1.5rem var(--font-heading) }
.eyebrow { margin-block: 0; font: 600 0.72rem var(--font-sans); letter-spacing: 0.06em; text-transform: uppercase; color: var(--muted-foreground) }

button kbd { min-width: 0; padding: 0 0.3em; border: 1px solid; background: none; box-shadow: none; color: inherit; font-size: 0.7rem; opacity: 0.7 }

@media (max-width: 48rem) {
  button kbd { display: none }

  /* When a table's rows become cards, an address needs a line to itself. */
  .app td.wrap:not(:first-child) { grid-column: 1 / -1; flex-basis: 100% }
}

/* All six tabs fit a small phone. */
@media (max-width: 26rem) {
  [role="tablist"] { gap: 0.25rem; justify-content: space-between }
  [role="tab"] { font-size: 0.85rem }
}

/* Old addresses are brown and new ones are green, wherever they appear. */
.old { color: var(--old) }
.new { color: var(--new) }
mark { padding: 0.05em 0.15em; border-radius: 0.3em; color: inherit; background: color-mix(in srgb, currentColor 14%, transparent) }

.dot { display: inline-flex; gap: 0.4rem; align-items: center }
.dot::before { content: ""; width: 0.55rem; height: 0.55rem; border-radius: 50%; background: var(--status-color) }
.is-forwarded { --status-color: light-dark(#12917f, #2fb9a5) }
.is-unchanged { --status-color: light-dark(#6b93c9, #6b93c9) }
.is-retired { --status-color: light-dark(#8c857d, #8c857d) }
.is-unmatched { --status-color: light-dark(#ebb562, #b9822f) }
