.refits { max-height: 26rem; font-size: 0.85rem; font-variant-numeric: tabular-nums }
.refits :global(td) { height: 1.8rem; padding-block: 0 }
.refits :global(tbody tr) { position: relative }
.refits :global(tr:has([aria-pressed="true"])) { --row-background: var(--selected) }

/* The table never scrolls sideways. A long name is shortened, and a long figure wraps. */
.refits :global(table) { table-layout: auto; width: 100%; min-width: 0 !important }
.refits :global(td) { max-width: none; white-space: normal; overflow-wrap: anywhere }
.refits :global(td:first-child) { width: 32%; max-width: 0 }
button { display: block; max-width: 100%; padding-block: 0.2rem; line-height: 1.25; white-space: normal }

/* A row's button can be pressed anywhere in the row. */
button::after { content: ""; position: absolute; inset: 0 }
button[aria-pressed="true"] { background: none }
button[aria-pressed="true"] :global(span) { text-decoration: line-through }

.change {
  display: grid;
  grid-template-columns: 1fr clamp(2rem, 16vw - 7rem, 6rem);
  gap: 0.5rem;
  align-items: center;
}

.change.yours { color: var(--tone); font-weight: 700 }
.bar { height: 0.6rem; min-width: 1px; background: var(--tone) }

/* Forced colors would drop the bars, and write a pressed name for a background that it doesn't have. */
@media (forced-colors: active) {
  button[aria-pressed="true"] { color: CanvasText }
  .bar { background: CanvasText }
}
