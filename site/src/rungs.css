.rungs {
  display: grid;
  grid-template-columns: max-content 1fr max-content;
  gap: 0.375rem 0.75rem;
  padding: 0;
}

li { display: grid; grid-column: 1 / -1; grid-template-columns: subgrid; align-items: center }

.bar {
  display: flex;
  align-items: center;
  justify-content: end;
  gap: 0.375rem;
  min-width: max-content;
  padding: 0.3rem 0.6rem;
  border-radius: 6px;
  background: color-mix(in oklab, var(--kernel) 28%, var(--background));
  font-weight: 600;
}

.note { justify-self: end }
[aria-current] .bar { background: var(--primary); color: var(--primary-foreground) }
