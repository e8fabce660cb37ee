form > p { margin: 0 }
.scales { display: grid; grid-template-columns: 1fr 1fr; gap: 1rem }
.scales .input { height: auto }
.scales input { min-width: 0; height: 3.5rem; font-size: 1.75rem; font-weight: 600 }

.preview {
  display: flex;
  flex-wrap: wrap;
  align-items: center;
  justify-content: space-between;
  gap: 0.5rem;
  min-height: 3.25rem;
  padding: 0.75rem 1rem;
  border-radius: var(--radius);
  background: var(--cream);
}
