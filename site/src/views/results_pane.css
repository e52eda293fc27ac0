.results {
  container-type: inline-size;
  display: flex;
  flex-direction: column;
  gap: 0.85rem;
  height: 100%;
  overflow: auto;
  padding: 0.85rem 1.25rem 2rem;
}

.details { padding-top: 0.6rem; }

@media (width < 600px) {
  .results { padding-inline: 0.75rem; }
}
