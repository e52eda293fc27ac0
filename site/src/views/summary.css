.summary > header {
  display: flex;
  flex-wrap: wrap;
  align-items: center;
  justify-content: space-between;
  gap: 0.5rem;
  margin-bottom: 0.6rem;
}
h2 { margin: 0; font-size: 1.05rem; }
.bills { display: grid; grid-template-columns: repeat(3, 1fr); gap: 0.75rem; margin: 0; }
.bills > div {
  padding: 0.55rem 0.85rem;
  border-radius: var(--radius);
  background: color-mix(in srgb, var(--hue) 8%, transparent);
}
.bills > .gap { --hue: #f0c969; background: var(--navy); color: #f4efe2; }
header p {
  flex: 1 1 0;
  overflow: hidden;
  margin: 0;
  color: var(--muted-foreground);
  font-size: 0.8rem;
  text-overflow: ellipsis;
  white-space: nowrap;
}
.waiting > div { min-height: 6.6rem; }
dt { color: var(--hue); font-size: 0.82rem; font-weight: 700; }
dd { margin: 0; font-size: 0.82rem; line-height: 1.35; }
.amount {
  font: 600 1.75rem / 1.25 var(--font-heading);
  font-variant-numeric: lining-nums tabular-nums;
}
.amount small { font: 600 0.75rem var(--font-sans); color: inherit; }

@container (width < 720px) {
  header p { display: none; }
}

/* The bills stay in sight while disputes are settled further down. */
@container (width >= 540px) {
  .summary {
    position: sticky;
    top: -0.85rem;
    z-index: 5;
    margin: -0.85rem -1.25rem -0.5rem;
    padding: 0.85rem 1.25rem 0.5rem;
    background: var(--background);
  }
}

@container (width < 540px) {
  .bills { grid-template-columns: 1fr 1fr; gap: 0.5rem; }
  .bills > .gap { grid-column: 1 / -1; }
  .amount { font-size: 1.35rem; }
}
