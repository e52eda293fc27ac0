.diary-form { width: min(46rem, 100vw - 1.5rem); max-width: none; }
form { max-width: none; }
h2, p { margin: 0; }
.names { display: grid; grid-template-columns: 1fr 1fr; gap: 0.75rem; }
textarea {
  height: min(22rem, 42dvh);
  max-height: none;
  background: var(--paper);
  font: 0.88rem / 1.5 var(--font-figures);
  field-sizing: fixed;
}
.findings { color: var(--muted-foreground); overflow-wrap: anywhere; }
