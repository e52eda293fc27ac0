fieldset { display: grid; gap: 0.9rem; min-width: 0; margin: 0; }
legend { font-weight: 700; }
label { margin: 0; }
.figure { width: 10rem; }

.term { display: flex; flex-flow: row wrap; align-items: end; gap: 0.35rem 0.5rem; margin: 0; }
.term p { flex-basis: 100%; margin: 0; }
.term label { flex: 0 1 10rem; min-width: 0; max-width: calc(50% - 0.25rem); }
.term button { align-self: end; }
.in-force { color: var(--primary); }
.week-time { display: flex; flex: 0 1 20.5rem; gap: 0.5rem; }

.holidays { display: flex; flex-wrap: wrap; gap: 0 0.4rem; margin: 0; padding: 0; outline: none; }
.holidays li {
  display: flex;
  align-items: center;
  margin: 0.4rem 0 0;
  padding-inline-start: 0.6rem;
  border: 1px solid var(--border);
  border-radius: var(--radius);
  overflow-wrap: anywhere;
}
