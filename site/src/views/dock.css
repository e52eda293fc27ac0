.dock {
  container-type: inline-size;
  display: flex;
  flex: none;
  flex-direction: column;
  gap: 0.6rem;
  max-height: 62%;
  overflow: auto;
  padding: 0.6rem 1rem 0.9rem;
  border-top: 2px solid var(--primary);
  background: var(--background);
  box-shadow: 0 -8px 24px #0000001a;
}
.dock > header { display: flex; align-items: center; justify-content: space-between; }
h3 { margin: 0; font-size: 1rem; }
p { margin: 0; }
.labels {
  display: grid;
  grid-template-columns: repeat(auto-fill, minmax(8.5rem, 1fr));
  gap: 0.4rem;
}
.label {
  display: grid;
  justify-content: start;
  gap: 0;
  padding: 0.35rem 0.6rem;
  border-radius: 6px;
  background: color-mix(in srgb, var(--hue) 12%, transparent);
  text-align: start;
}
.label strong { color: color-mix(in srgb, var(--hue) 72%, var(--foreground)); font-size: 0.88rem; }
.label:hover { background: color-mix(in srgb, var(--hue) 26%, transparent); }
