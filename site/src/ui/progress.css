.bar { display: flex; height: 0.7rem; overflow: hidden; border-radius: 1rem }
.bar span { flex-basis: 0; background: var(--status-color); transition: flex-grow 0.4s }

dl { display: grid; grid-template-columns: repeat(4, auto) 1fr; gap: 0.5rem 2.5rem; margin: 0.6rem 0 0 }
dl div { display: block }
dt { font-size: 0.8rem; color: var(--muted-foreground) }
dd { margin: 0; color: var(--muted-foreground); font-variant-numeric: tabular-nums }
b { color: var(--foreground) }

.share { display: flex; gap: 0.6rem; align-items: baseline; justify-content: end }
.share dd { font: 700 2rem/1.2 var(--font-heading); color: var(--primary-text) }

@media (max-width: 48rem) {
  dl { grid-template-columns: 1fr 1fr; column-gap: 0.5rem; font-size: 0.8rem }
  .share { display: none }
}
