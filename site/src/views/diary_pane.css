.diary-pane {
  display: flex;
  flex-direction: column;
  height: 100%;
  min-height: 0;
  background: var(--paper);
}
.pane-header {
  display: flex;
  align-items: center;
  gap: 0.5rem;
  padding: 0.6rem 1rem;
  border-bottom: 1px solid var(--border);
}
.pane-header hgroup, .pane-header h2 { flex: 1; margin: 0; }
.pane-header h2 { font-size: 1.05rem; }
.pane-header p { margin: 0; font-size: 0.8rem; color: var(--muted-foreground); }
.sheet { flex: 1; overflow: auto; padding: 0.75rem 1rem 3rem; scroll-padding: 2rem 0 7rem; }
.preamble, .undated {
  margin: 0 0 0.15rem;
  font: 0.78rem var(--font-figures);
  color: var(--muted-foreground);
  overflow-wrap: anywhere;
}
.undated .badge { margin-inline-end: 0.5rem; }

/* The log is one grid, so a rail can span from its first row to its last in a column of its own. */
.log {
  --middle: 0.95rem;
  display: grid;
  grid-template-columns: repeat(var(--lanes), 13px) minmax(0, 1fr);
}
.day, .entry { grid-column: -2; margin-inline-start: 0.35rem; }
.day {
  margin-block: 0.9rem 0.2rem;
  padding: 0 0.4rem 0.2rem;
  border-bottom: 1px solid var(--border);
  font-size: 0.95rem;
}
.entry { display: flex; flex-wrap: wrap; align-items: flex-start; border-radius: 6px; }

.phrase {
  display: flex;
  flex: 1 1 14rem;
  justify-content: start;
  align-items: baseline;
  gap: 0.7rem;
  width: auto;
  padding: 0.3rem 0.4rem;
  border-radius: 6px;
  line-height: 1.3rem;
  text-align: start;
  overflow-wrap: anywhere;
}
.phrase:hover { background: color-mix(in srgb, var(--highlighter) 45%, transparent); }
.phrase[aria-pressed="true"] { background: var(--highlighter); }
.phrase time {
  flex: none;
  font: 600 0.82rem / 1.3rem var(--font-figures);
  color: var(--muted-foreground);
}
.phrase small { font-style: italic; color: var(--muted-foreground); }
.chips {
  display: flex;
  flex-wrap: wrap;
  justify-content: end;
  gap: 0.25rem;
  margin-inline-start: auto;
}
.chips:not(:empty) { padding: 0.25rem; }
.note {
  display: flex;
  flex-basis: 100%;
  gap: 0.3rem;
  margin: 0 0 0.3rem 3.7rem;
  font-size: 0.8rem;
  font-style: italic;
}
.note:not(.warning) { color: var(--muted-foreground); }
.suggestion { display: inline-flex; border: 1px dotted var(--hue); border-radius: 1rem; }
.suggestion .tag:not(:hover) { background: none; }
.suggestion .tag { padding-inline: 0.35rem; font-weight: 400; }
.stake {
  margin-inline-end: -0.5rem;
  padding-inline: 0.4rem 0.5rem;
  border-radius: 0 1rem 1rem 0;
  color: var(--muted-foreground);
  font-weight: 400;
}
.stake.costly { background: var(--over); color: var(--background); font-weight: 700; }
.no-end { color: var(--warning); }

.rail {
  position: relative;
  justify-self: center;
  width: 3px;
  margin-block: var(--middle) calc(-1 * var(--middle));
  background: var(--hue);
}
.rail::before, .rail::after {
  content: "";
  position: absolute;
  left: -3px;
  width: 9px;
  height: 9px;
  border-radius: 50%;
  background: var(--hue);
}
.rail::before { top: -4px; }
.rail::after { bottom: -4px; }
.rail.disputed { background: repeating-linear-gradient(var(--hue) 0 5px, transparent 5px 8px); }
.rail.single { height: 0; }
.rail.open.single { height: 1.5rem; background: linear-gradient(var(--hue), transparent); }
.rail.open::after { display: none; }
