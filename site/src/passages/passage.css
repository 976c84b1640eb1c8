section {
  display: grid;
  grid-template: "words picture" auto "panel picture" 1fr / minmax(0, 5fr) minmax(0, 7fr);
  gap: 1.25rem 3.5rem;
  padding-block: 2rem 5rem;
  border-top: 1px solid var(--rule);
  counter-increment: passage;
}

.words { grid-area: words; font: 1.15rem / 1.5 var(--font-heading) }
.words :global(p) { margin-top: 0.7rem }

h2 { font: 700 1.75rem / 1.15 var(--font-heading); letter-spacing: -0.01em }
h2::before { content: counter(passage) / ""; margin-right: 0.6rem; color: var(--muted-foreground); font-weight: 400 }

.picture, .panel { display: grid; grid-template-columns: minmax(0, 1fr); gap: 1rem; align-self: start }
.picture { grid-area: picture; position: sticky; top: 1rem; max-width: max(26rem, 100svh - 5rem) }
.panel { grid-area: panel }

dl { display: grid; grid-auto-flow: column; grid-auto-columns: minmax(0, 1fr); gap: 1rem; margin: 0 }
.reading { display: grid; align-content: space-between; padding-top: 0.4rem; border-top: 3px solid var(--tone) }
.reading.ghost, .reading.median { border-top-style: dashed }
dt { font-size: 0.8rem; line-height: 1.3; color: var(--muted-foreground) }

dd {
  margin: 0;
  color: var(--tone);
  font-size: clamp(1.25rem, 2.4vw, 1.75rem);
  font-weight: 700;
  font-variant-numeric: tabular-nums;
  line-height: 1.3;
  overflow-wrap: anywhere;
}

dd small { display: inline-block; font-size: 0.8rem; font-weight: 600; color: inherit }

.verdict {
  padding: 0.75rem 1rem;
  border: 1px solid var(--rule);
  border-radius: 0.5rem;
  background: var(--paper);
  font-size: 0.95rem;
  line-height: 1.5;
  overflow-wrap: anywhere;
}

@media (width < 56rem) {
  section { grid-template: "words" "picture" "panel" / minmax(0, 1fr); padding-bottom: 3rem }
  .picture { position: static }
}
