.threads line { stroke: var(--tone); stroke-opacity: 0.2 }
.threads .middle { stroke-opacity: 0.9; stroke-width: 1.75 }

.ballot { margin: 0 }
.ballot svg { display: block; width: 100% }
.ballot rect { fill: var(--tone); fill-opacity: 0.28 }
.ballot .middle { fill-opacity: 1 }

figcaption {
  display: flex;
  justify-content: space-between;
  gap: 0.5rem;
  font-size: 0.75rem;
  color: var(--muted-foreground);
}
