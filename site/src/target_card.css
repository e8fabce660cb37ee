.target { display: grid; align-content: space-between; gap: 1.25rem; background: var(--cream) }
.target :is(h2, p) { margin: 0 }
.target > * { margin: 0 }
.figure { font-size: clamp(3rem, 9vw, 4.5rem); font-weight: 700; letter-spacing: -0.03em; line-height: 1.15 }
.care { font-size: 1.375rem }
.result { display: grid; gap: 0.375rem }

.run {
  display: flex;
  flex-wrap: wrap;
  align-items: center;
  gap: 0.5rem 1rem;
  padding: 0.875rem 1rem;
  border-radius: var(--radius);
  background: var(--card);
}

.run > span { display: flex; gap: 0.25rem; font-size: 1.6rem }
.run > p { flex: 1 1 12rem; font-weight: 500 }
.run.at-risk { background: var(--destructive-soft); color: var(--destructive) }
