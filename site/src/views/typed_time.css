.typed-time { display: flex; flex-flow: row wrap; align-items: end; gap: 0.5rem; }
.typed-time label { flex: 1 1 9rem; }
.typed-time .source { flex-basis: 12rem; }
.typed-time p { flex-basis: 100%; margin: 0; }
