.decision { --gap: 0.75rem }
header { display: flex; gap: 1rem; justify-content: space-between; align-items: start; padding-bottom: 1rem; border-bottom: 1px solid var(--border) }
h2 { margin-block: 0.2rem; font: 700 1.6rem/1.2 var(--font-heading); overflow-wrap: anywhere }
.visits { margin: 0; font-weight: 600; white-space: nowrap }

.candidate { display: flex; gap: 0.5rem 1rem; flex-wrap: wrap; align-items: center; padding: 0.75rem 1rem; border: 1px solid var(--border); border-radius: 0.6rem }
.candidate.sure { border-color: var(--primary); background: color-mix(in srgb, var(--primary) 6%, transparent) }
.candidate button { margin-inline-start: auto }
.about { display: grid; flex: 1 1 11rem; gap: 0.1rem; overflow-wrap: anywhere }
.about p { margin: 0 }
.about b { margin-inline-end: 0.5rem }

.candidate svg { width: 2.9rem; height: 2.9rem }
circle { fill: none; stroke: var(--border); stroke-width: 3 }
.score { stroke: #d9992f; rotate: -90deg; transform-origin: center }
.sure .score { stroke: var(--primary-text) }
text { fill: currentColor; font-size: 11px; font-weight: 600; text-anchor: middle }

.result { display: grid }
