.playhead {
  display: grid;
  grid-template-columns: var(--names) minmax(0, 1fr);
  align-items: center;
  gap: 0.15rem 0;
  margin-top: 0.3rem;
}
button { justify-self: start; }
input { width: 100%; min-height: 0; margin: 0; }
time {
  align-self: start;
  font-size: 0.82rem;
  font-weight: 600;
  font-variant-numeric: tabular-nums;
}
.readouts { display: grid; min-height: 2.3rem; align-content: start; }
.readout {
  margin: 0;
  font-size: 0.82rem;
  line-height: 1.15rem;
  font-variant-numeric: tabular-nums;
}
.readout strong { color: var(--hue); }

@media (width < 600px) {
  .playhead { grid-template-columns: 8rem minmax(0, 1fr); }
  time, .readouts { grid-column: 1 / -1; }
}
