.masthead {
  display: flex;
  align-items: center;
  gap: 0.5rem;
  padding: 0.5rem 1rem;
  background: var(--navy);
  color: #f4efe2;
}
h1 {
  overflow: hidden;
  margin: 0;
  font-size: 1.15rem;
  text-overflow: ellipsis;
  white-space: nowrap;
}
.port {
  flex: 0 100 auto;
  overflow: hidden;
  color: #f4efe2b0;
  font-size: 0.85rem;
  text-overflow: ellipsis;
  white-space: nowrap;
}
.wordmark {
  display: flex;
  align-items: center;
  gap: 0.45rem;
  padding-inline-end: 1rem;
  border-inline-end: 1px solid #ffffff30;
  font: 600 1.05rem var(--font-heading);
  color: #f0c969;
  white-space: nowrap;
}
.tools {
  --secondary: #ffffff1f;
  --accent: #ffffff33;
  flex: none;
  display: flex;
  align-items: center;
  gap: 0.25rem;
  margin-inline-start: auto;
  background: none;
}
.export:enabled { background: #f0c969; color: var(--navy); }
.export:enabled:hover { background: #f7db92; }
