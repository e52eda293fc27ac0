.terms { display: grid; gap: 1.25rem; }
fieldset {
  display: grid;
  grid-template-columns: repeat(auto-fill, minmax(10rem, 1fr));
  gap: 0.6rem 0.75rem;
  margin: 0;
}
legend { font-weight: 700; }
fieldset > label { margin: 0; }
fieldset .switch { grid-column: 1 / -1; }
.clauses {
  grid-template-columns: repeat(auto-fill, minmax(min(20rem, 100%), 1fr));
  gap: 0.4rem 2rem;
}
.clause {
  display: grid;
  grid-template-columns: 8.5rem 5.25rem minmax(0, 1fr);
  align-items: center;
  gap: 0.4rem;
}
.clause .tag { justify-self: start; }
.clause .input input { min-width: 0; text-align: end; }
