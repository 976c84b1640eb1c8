footer { padding-block: 2rem 4rem; border-top: 1px solid var(--rule) }
h2 { font: 700 1.75rem / 1.15 var(--font-heading) }

ul {
  display: grid;
  grid-template-columns: repeat(auto-fit, minmax(14rem, 1fr));
  gap: 1.5rem 2rem;
  margin: 1.5rem 0 3rem;
  padding: 0;
  list-style: none;
}

li { padding-top: 0.7rem; border-top: 3px solid var(--tone); font: 1.1rem / 1.45 var(--font-heading) }
li p { margin-top: 0.3rem }
a { color: var(--tone); font-weight: 700 }
