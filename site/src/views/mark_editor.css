.effect { margin: -0.4rem 0 0; font-size: 0.88rem; }
.readings {
  display: grid;
  grid-template-columns: repeat(auto-fit, minmax(13.5rem, 1fr));
  gap: 0.5rem;
}
.reading {
  display: grid;
  align-content: start;
  gap: 0.25rem;
  min-width: 0;
  padding: 0.45rem 0.6rem;
  border-radius: var(--radius);
  background: color-mix(in srgb, var(--hue, gray) 8%, transparent);
}
.reading.lost h4 { text-decoration: line-through; }
h4 { margin: 0; color: var(--hue); font-size: 0.82rem; }
.treatment { display: grid; grid-template-columns: minmax(0, 1fr) 4.3rem; gap: 0.35rem; }
.treatment select { padding-inline: 0.4rem 1.6rem; font-size: 0.82rem; }
.treatment input { padding-inline: 0.2rem; min-width: 0; text-align: end; }

.anchor {
  display: grid;
  grid-template-columns: 2.2rem minmax(0, 1fr) auto;
  justify-items: start;
  align-items: baseline;
  gap: 0.3rem;
  width: 100%;
  padding: 0.15rem 0.25rem;
  border-radius: 6px;
  font-size: 0.85rem;
  line-height: 1.3;
  text-align: start;
}
.anchor:hover { background: color-mix(in srgb, var(--highlighter) 45%, transparent); }
.anchor > span { max-width: 100%; }
.anchor time { font-weight: 600; }
.anchor q {
  display: block;
  overflow: hidden;
  color: var(--muted-foreground);
  text-overflow: ellipsis;
  white-space: nowrap;
}

.comments { display: grid; margin: 0; padding: 0; list-style: none; outline: none; }
.comments:empty { display: none; }
.comments li {
  display: flex;
  align-items: center;
  justify-content: space-between;
  gap: 0.5rem;
  margin: 0;
}
.comments p { margin: 0; font-size: 0.88rem; line-height: 1.35; overflow-wrap: anywhere; }
.comments strong { color: var(--hue); }
.new-comment { display: grid; grid-template-columns: auto minmax(0, 1fr) auto; gap: 0.35rem; }
