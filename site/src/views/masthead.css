.masthead {
  display: flex;
  align-items: center;
  gap: 0.5rem;
  padding: 0.5rem 1rem;
  background: var(--navy);
  color: #f4efe2;
}
h1 { margin: 0; font-size: 1.15rem; }
.wordmark {
  display: flex;
  align-items: center;
  gap: 0.45rem;
  padding-inline-end: 1rem;
  border-inline-end: 1px solid #ffffff30;
  font: 600 1.05rem var(--font-heading);
  color: #f0c969;
  white-space: nowrap;
}
.tools {
  display: flex;
  align-items: center;
  gap: 0.25rem;
  margin-inline-start: auto;
  background: none;
}
