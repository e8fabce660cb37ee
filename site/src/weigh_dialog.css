form > p { margin: 0 }
.scales { display: grid; grid-template-columns: 1fr 1fr; gap: 1rem }
.scales .input { height: auto }
.scales input { min-width: 0; height: 3.5rem; padding-inline: 0.75rem 0; font-size: 1.75rem; font-weight: 600 }

/* Two large weights don't fit across a phone. With the labels at the side, Save stays in sight. */
@media (width < 30rem) {
  .scales { grid-template-columns: minmax(0, 1fr); gap: 0.5rem }
  .scales label { display: flex; flex-direction: row; align-items: center; justify-content: space-between; gap: 0 }
  .scales .input { width: calc(100% - 4rem) }
  .scales input { height: 2.5rem; font-size: 1.5rem }
}

.preview {
  display: flex;
  flex-wrap: wrap;
  align-items: center;
  justify-content: space-between;
  gap: 0.5rem;
  min-height: 3.25rem;
  padding: 0.75rem 1rem;
  border-radius: var(--radius);
  background: var(--cream);
}
