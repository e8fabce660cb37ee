.chart { --axis: 4rem; display: grid; gap: 0.75rem }
.chart :is(h2, h3) { margin: 0 }

.legend { display: flex; flex-wrap: wrap; align-items: center; gap: 0.25rem 0.75rem; margin-block: 0.5rem }
.legend h3 { margin-inline-end: auto; font-size: 1rem }
.legend span { display: flex; align-items: center; gap: 0.375rem; color: var(--muted-foreground); font-size: 0.875rem }
.legend span::before { content: ""; width: 0.875rem; height: 0.875rem; border-radius: 3px; background: var(--ink) }
.legend .target::before { height: 2px }

.whole { --ink: var(--kernel) }
.broken { --ink: light-dark(#c9553c, #d9684f) }
.target { --ink: var(--foreground) }
.short { --ink: repeating-linear-gradient(135deg, color-mix(in oklab, var(--input) 40%, transparent) 0 2px, transparent 0 6px) }
.limit { --ink: color-mix(in oklab, var(--destructive) 16%, transparent) }
.others { --ink: transparent }

.panel { display: grid; grid-template-columns: var(--axis) minmax(0, 1fr) }
.speed { height: 13rem }
.breakage { height: 8rem }

.axis, .dates { color: var(--muted-foreground); font-size: 0.8125rem; white-space: nowrap }
.axis { display: flex; flex-direction: column; justify-content: space-between; padding-inline-end: 0.5rem; line-height: 0; text-align: end }

.plot {
  position: relative;
  display: flex;
  border-block-end: 1px solid var(--input);
  background: linear-gradient(var(--border) 1px, transparent 0) 0 0 / 100% 50%;
}

.day { position: relative; display: flex; flex: 1; flex-direction: column; align-items: center; justify-content: end; min-width: 0 }
.day:hover { background: color-mix(in oklab, var(--foreground) 5%, transparent) }
.day > * { position: relative; flex: none }
.day > i { background: var(--ink) }
.day > :is(.whole, .broken) { width: min(64%, 3rem) }
.day > .broken { border-radius: 4px 4px 0 0 }
.day > .target { position: absolute; inset-inline: 0; height: 2px; translate: 0 50% }
.day > .short { position: absolute; inset-inline: 0; bottom: 0; border-block-start: 1.5px dotted var(--muted-foreground) }
.day > .limit { position: absolute; inset-inline: 0; top: 0; border-block-end: 1.5px dashed var(--destructive) }

.day > .dot { --ink: var(--primary-text); position: absolute; width: min(80%, 0.7rem); aspect-ratio: 1; border-radius: 50%; translate: 0 50% }
.day > .dot.over { --ink: var(--destructive); border-radius: 1px; rotate: 45deg }

/* A ring is wider than a dot, so both show where they meet, and it stays hollow in a thin column. */
.day > .others { position: absolute; width: clamp(5px, 100%, 1rem); aspect-ratio: 1; translate: 0 50% }
.day > .others, .legend .others::before { box-sizing: border-box; border: 1px solid var(--muted-foreground); border-radius: 50% }

.plot > svg { position: absolute; inset: 0; width: 100%; height: 100%; overflow: visible }
line { stroke: var(--input); stroke-width: 1.5; vector-effect: non-scaling-stroke }

.dates { display: flex; padding-inline-start: var(--axis) }
.dates > div { display: flex; flex: 1; justify-content: center; min-width: 0 }
