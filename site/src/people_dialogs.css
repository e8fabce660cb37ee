.slip {
  padding: 1.25rem;
  border: 2px dashed var(--kernel);
  border-radius: var(--radius);
  background: var(--cream);
}

.slip dl { display: grid; gap: 0.5rem }
.slip dd { margin: 0; font: 600 1.25rem ui-monospace, monospace; overflow-wrap: anywhere }

@media print {
  footer, p.muted { display: none }
}
