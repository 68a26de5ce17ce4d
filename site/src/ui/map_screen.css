.map { padding: 1.25rem; overflow-x: auto; border: 1px solid var(--border); border-radius: 0.75rem; background: var(--card) }
.map > * { min-width: 44rem }
.row { justify-content: space-between; margin-bottom: 0.75rem; padding-inline: 12% }
svg { display: block; width: 100% }

/* The stroke keeps the thinnest ribbon visible. */
path { fill: var(--status-color); stroke: var(--status-color); stroke-width: 0.5; opacity: 0.55; transition: opacity 0.15s }
path:hover, path:focus-visible { opacity: 0.9 }
rect { fill: var(--foreground); stroke: var(--foreground); stroke-width: 0.5; opacity: 0.75 }
text { fill: var(--foreground); font-size: 14px; font-weight: 600; dominant-baseline: central }
tspan { fill: var(--muted-foreground); font-weight: 400 }
