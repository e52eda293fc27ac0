.queries {
  display: grid;
  margin: 0;
  padding: 0.2rem 0.75rem;
  border-radius: var(--radius);
  background: var(--warning-soft);
  list-style: none;
  outline: none;
}
li {
  display: flex;
  flex-wrap: wrap;
  align-items: center;
  gap: 0.3rem 0.5rem;
  margin: 0;
  padding-block: 0.3rem;
  color: var(--warning);
}
p {
  flex: 1 1 14rem;
  margin: 0;
  color: var(--foreground);
  font-size: 0.9rem;
  overflow-wrap: anywhere;
}
.unmarked { flex: none; color: var(--muted-foreground); font-size: 0.82rem; }
.approved { color: var(--muted-foreground); font-size: 0.82rem; }
.approved ul { margin: 0; padding: 0; outline: none; }
