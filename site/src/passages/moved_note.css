.moved {
  display: flex;
  flex-wrap: wrap;
  align-items: center;
  gap: 0.5rem 0.75rem;
  margin-top: 0.5rem;
  padding: 0.5rem 1rem;
  border: 1px solid var(--foreground);
  border-radius: 0.5rem;
  background: var(--paper);
  font-size: 0.85rem;
  font-weight: 600;
  line-height: 1.3;
}

p { flex: 1 1 12rem }

/* A sticky picture that grew could be pushed up during a drag, and the dot would jump. So the note
   takes its room from the padding below the passage. */
@media (width >= 56rem) {
  .moved { box-sizing: border-box; min-height: 3.5rem; padding-block: 0 }
  :global(.picture):has(.moved) { margin-bottom: -4rem }
}
