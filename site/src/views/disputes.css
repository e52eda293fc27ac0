.passage { display: grid; gap: 0.1rem; white-space: normal; }
.passage .row { gap: 0.1rem 0.5rem; }
.passage .link { font-weight: 600; text-align: start; white-space: normal; }
.passage .link:not(:hover) { text-decoration: none; }
.reason { font-weight: 400; line-height: 1.3; }
.concede {
  min-width: 5.75rem;
  justify-content: end;
  color: var(--hue);
  font-variant-numeric: tabular-nums;
}
.footnote { margin: 0.5rem 0; color: var(--muted-foreground); font-size: 0.8rem; }
.settled li { flex-wrap: wrap; justify-content: start; padding-block: 0.3rem; }
