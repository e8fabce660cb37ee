.doorway {
  display: grid;
  grid-template-columns: repeat(auto-fit, minmax(min(100%, 20rem), 25rem));
  place-content: center;
  align-items: center;
  gap: 2rem 4rem;
  min-height: 100dvh;
  padding: 1.5rem;
  background: var(--cream);
}

.motto { display: grid; gap: 0.75rem }
.motto > * { margin: 0 }
.motto :global(.kernel) { font-size: 3rem }
.motto h1 { font-size: 2.25rem; line-height: 1.1 }
.motto p { font-size: 1.125rem }
