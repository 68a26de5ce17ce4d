.desk { display: grid; grid-template-columns: minmax(0, 25rem) minmax(0, 1fr); gap: 1.25rem; align-items: start; outline: none }

.queue { overflow: hidden; border: 1px solid var(--border); border-radius: 0.75rem; background: var(--card) }
.queue header { padding: 0.75rem 1rem; border-bottom: 1px solid var(--border) }
.queue footer { display: grid; padding: 0.6rem; border-top: 1px solid var(--border) }
ul { max-height: max(22rem, 100dvh - 21rem); margin: 0; padding: 0; overflow-y: auto; list-style: none }
li { margin: 0 }
li button {
  display: grid;
  grid-template-columns: minmax(0, 1fr) auto;
  gap: 0.1rem 0.75rem;
  align-items: center;
  width: 100%;
  min-height: 3.6rem;
  padding: 0.45rem 1rem;
  border-radius: 0;
  outline-offset: -2px;
  text-align: start;
}
li button:hover { background: var(--muted) }
li button[aria-current="true"] { background: color-mix(in srgb, var(--primary) 10%, transparent); box-shadow: inset 3px 0 var(--primary) }
.title, li :global(.address) { overflow: hidden; text-overflow: ellipsis; white-space: nowrap }
.title { font-weight: 500 }
li :global(.address) { font-size: 0.75rem }
.visits { text-align: end; font-variant-numeric: tabular-nums; color: var(--muted-foreground) }

.deciding { --gap: 0.75rem }
aside { display: flex; flex-wrap: wrap; gap: 0.5rem 1rem; align-items: center; padding: 0.75rem 1.25rem; border: 1px dashed var(--primary); border-radius: 0.75rem }
aside div { flex: 1 1 14rem }
aside p { margin: 0 0 0.2rem; font-weight: 500 }

@media (max-width: 56rem) {
  .desk { grid-template-columns: minmax(0, 1fr) }
  .deciding { order: -1 }
}
