.statement {
  display: flex;
  flex-direction: column;
  gap: 0;
  width: min(54rem, 100vw - 1rem);
  max-width: none;
  height: 92dvh;
  max-height: none;
  overflow: hidden;
  padding: 0;
}
header {
  display: flex;
  flex-wrap: wrap;
  justify-content: start;
  gap: 0.5rem;
  margin: 0;
  padding: 0.75rem 1rem;
  border-bottom: 1px solid var(--border);
}
.close { margin-inline-start: auto; }
.paper {
  flex: 1;
  overflow: auto;
  margin: 0;
  padding: 1.5rem clamp(1rem, 5vw, 3rem);
  background: var(--paper);
}
h2 { margin: 0; font: 600 1.7rem var(--font-heading); }
h3 {
  margin: 1.6rem 0 0.5rem;
  padding-bottom: 0.2rem;
  border-bottom: 2px solid;
  font: 600 1.2rem var(--font-heading);
}
h4 { margin: 1.1rem 0 0.3rem; }
p { margin: 0.3rem 0; }
p:not(.stamp), dt { color: var(--muted-foreground); font-weight: 400; }
.stamp { display: inline-block; padding: 0.15rem 0.7rem; border: 2px solid; font-weight: 700; }
dl {
  display: grid;
  grid-template-columns: 11rem minmax(0, 1fr);
  gap: 0.2rem 1rem;
  margin: 0.4rem 0;
}
dt, dd { margin: 0; font-size: 1em; overflow-wrap: anywhere; }
.more { margin-top: 2rem; font-style: italic; }

@media (width < 600px) {
  dl { grid-template-columns: 6rem minmax(0, 1fr); }
}
