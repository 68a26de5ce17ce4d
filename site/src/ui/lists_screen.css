main { --gap: 1.25rem; --code-min-height: 15rem; --code-max-height: 24rem }

.welcome {
  display: grid;
  grid-template-columns: repeat(auto-fit, minmax(min(26rem, 100%), 1fr));
  gap: 1.5rem 2rem;
  align-items: center;
  padding-block: 1.5rem;
}
.welcome h1 { font-size: clamp(1.9rem, 4vw, 2.9rem); line-height: 1.1 }
.lead { margin-block: 1rem 1.25rem; max-width: 34rem; font-size: 1.1rem; color: var(--muted-foreground) }

figure { margin: 0; padding: 1.25rem; border: 1px solid var(--border); border-radius: 1rem; background: var(--card) }
figure p {
  display: grid;
  grid-template-columns: 1fr auto 1fr;
  gap: 0.75em;
  align-items: center;
  margin: 0;
  padding-block: 0.35rem;
  font: clamp(0.65rem, 2.6vw, 0.95rem) var(--font-address);
  white-space: nowrap;
}
figure .old { text-align: end }
figure .result { padding-block: 0.8rem; border-radius: 0.6rem; background: var(--muted) }
figcaption { margin-block: 0.6rem; text-align: center; font: italic 1rem var(--font-heading); color: var(--muted-foreground) }

.fields { display: grid; grid-template-columns: repeat(auto-fit, minmax(min(26rem, 100%), 1fr)); gap: 1rem 2rem }
.field header { margin-bottom: 0.5rem; align-items: baseline }
.summary { margin: 0.5rem 0 0; color: var(--muted-foreground) }
.columns { margin: 0; color: var(--muted-foreground); overflow-wrap: anywhere }
.faults, .doubts { margin: 0; padding: 0; list-style: none }
:is(.faults, .doubts) li { max-height: 6lh; overflow-y: auto }
