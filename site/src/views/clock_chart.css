.clock { --names: 8rem; margin-bottom: 0.9rem; }
.clock > header {
  display: flex;
  flex-wrap: wrap;
  align-items: center;
  justify-content: space-between;
  gap: 0.25rem 1rem;
  margin-bottom: 0.35rem;
  font-size: 0.85rem;
}
header p { margin: 0; color: var(--muted-foreground); font-size: 0.8rem; }
.chart { position: relative; display: grid; gap: 3px; padding-top: 1.35rem; }

.days { position: absolute; inset: 0 0 0 var(--names); pointer-events: none; }
/* What is still to come is veiled. */
.cursor {
  position: absolute;
  inset: 1.2rem 0 0;
  border-inline-start: 2px solid var(--foreground);
  background: color-mix(in srgb, var(--background) 45%, transparent);
}
.day-column {
  position: absolute;
  inset-block: 0;
  container-type: inline-size;
  border-inline-start: 1px solid var(--border);
  color: var(--muted-foreground);
  font-size: 0.75rem;
  white-space: nowrap;
}
.day-column span { padding-inline-start: 0.25rem; }

.lane { display: grid; grid-template-columns: var(--names) minmax(0, 1fr); height: 0.9rem; }
.name {
  align-self: center;
  overflow: hidden;
  color: color-mix(in srgb, var(--hue, var(--foreground)) 72%, var(--foreground));
  font-size: 0.76rem;
  line-height: 0.9rem;
  text-overflow: ellipsis;
  white-space: nowrap;
}
.track { position: relative; }
.bar {
  position: absolute;
  inset-block: 1px;
  min-width: 3px;
  height: auto;
  min-height: 0;
  padding: 0;
  border-radius: 3px;
  background: var(--hue);
}
.time-off {
  position: absolute;
  inset-block: 1.4rem 0;
  border-top: 0.8rem solid var(--hue);
  border-radius: 3px 3px 0 0;
  background: color-mix(in srgb, var(--hue) 10%, transparent);
}
.bar.disputed {
  background: repeating-linear-gradient(135deg, var(--hue) 0 2px, var(--background) 2px 4px);
  box-shadow: inset 0 0 0 1px var(--hue);
}
.bar.open {
  min-width: 0.8rem;
  background: linear-gradient(90deg, var(--hue) 2px, var(--warning-soft) 2px);
  color: var(--warning);
  font-size: 0.75rem;
  font-weight: 700;
  line-height: 1;
}
.bar:hover, .bar[aria-current="true"] {
  z-index: 1;
  outline: 2px solid var(--foreground);
  outline-offset: 1px;
}

.strip { height: 1.25rem; }
.lane:not(.strip) + .strip { margin-top: 0.4rem; }
.strip .name { font-weight: 700; }
/* The shadow hides the hairline between two stretches that meet in the middle of a pixel. */
.stretch {
  position: absolute;
  bottom: 0;
  min-height: 1px;
  background: var(--fill);
  box-shadow: 0.5px 0 var(--fill);
  --fill: color-mix(in srgb, var(--hue) 42%, var(--background));
}
.stretch.over { --fill: var(--hue); }
.over-label {
  position: absolute;
  container-type: inline-size;
  color: var(--background);
  font-size: 0.72rem;
  font-weight: 600;
  line-height: 1.25rem;
  text-align: center;
}

.climb { height: 5.5rem; margin-top: 0.3rem; }
.climb .track { border-bottom: 1px solid var(--border); }
.climb svg { position: absolute; inset: 0; width: 100%; height: 100%; overflow: visible; }
polyline {
  fill: none;
  stroke: var(--hue);
  stroke-width: 2;
  stroke-linejoin: round;
  vector-effect: non-scaling-stroke;
}
.demurrage {
  border-bottom: 1px dashed var(--over);
  background: color-mix(in srgb, var(--over) 7%, transparent);
}
.allowance {
  position: absolute;
  left: 0.3rem;
  color: var(--over);
  font-size: 0.75rem;
  font-weight: 600;
  translate: 0 -100%;
}
.allowance.low { translate: none; }
.ran-out {
  position: absolute;
  width: 9px;
  height: 9px;
  border: 2px solid var(--hue);
  border-radius: 50%;
  background: var(--background);
  translate: -50% -50%;
}

@container (width < 2.6rem) {
  .day-column span { display: none; }
}

@container (width < 5.5rem) {
  .over-label span { display: none; }
}

@media (width < 600px) {
  .clock { --names: 5.9rem; }
  .name { font-size: 0.68rem; }
}
