.refits { max-height: 26rem; font-size: 0.85rem; font-variant-numeric: tabular-nums }
.refits :global(td) { height: 1.8rem; padding-block: 0 }
.refits :global(tbody tr) { position: relative }
.refits :global(tr:has([aria-pressed="true"])) { --row-background: var(--selected) }

/* A row's button can be pressed anywhere in the row. */
button::after { content: ""; position: absolute; inset: 0 }
button[aria-pressed="true"] { background: none; text-decoration: line-through }

.change {
  display: grid;
  grid-template-columns: 1fr clamp(2rem, 8vw, 6rem);
  gap: 0.5rem;
  align-items: center;
}

.change.yours { color: var(--tone); font-weight: 700 }
.bar { height: 0.6rem; min-width: 1px; background: var(--tone) }
