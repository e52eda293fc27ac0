@import "stet/look";

@palette { color: #17456b; gray: warm }

:root {
  --font-size: 14px;
  --font-heading: "Iowan Old Style", Charter, Georgia, "Liberation Serif", serif;
  --font-figures: ui-monospace, "SF Mono", Menlo, Consolas, "Liberation Mono", monospace;
  --radius: 8px;
  --navy: #10293f;
  --paper: light-dark(#fdfaf2, #1b1a17);
  --highlighter: light-dark(#ffe58a, #66561a);
  --owners: light-dark(#0b7268, #4fd1c0);
  --charterers: light-dark(#b3481b, #ffa071);
  --over: light-dark(#b4233c, #ff7b8f);
}

/* Anything that stands for a label or a party takes its colour from --hue. */
[data-label="laytime"] { --hue: light-dark(#10293f, #c9d9e8); }
[data-label="work"] { --hue: light-dark(#5d9150, #86bd78); }
[data-label="waiting"], [data-label="no_exception"] { --hue: light-dark(#857f72, #a8a294); }
[data-label="rain"] { --hue: light-dark(#2474d4, #6aaeff); }
[data-label="ship_breakdown"] { --hue: light-dark(#c2358a, #f585c5); }
[data-label="shore_breakdown"] { --hue: light-dark(#7c4dd1, #b596f7); }
[data-label="shifting"] { --hue: light-dark(#b27c00, #e8b53e); }
[data-label="holiday"] { --hue: light-dark(#0891a8, #4ccbe0); }
[data-label="strike"] { --hue: light-dark(#8a5226, #d09a6c); }
[data-label="other"] { --hue: light-dark(#5a6794, #9ba8d6); }
[data-party="owners"] { --hue: var(--owners); }
[data-party="charterers"] { --hue: var(--charterers); }

.app { display: flex; flex-direction: column; height: 100dvh; }
.app > main { display: flex; flex: 1; flex-direction: column; min-height: 0; }
.halves { flex: none; }
.halves > * { flex: 1; justify-content: center; }
.half { flex: 1; min-height: 0; margin: 0; padding: 0; }

/* A label's name in its own colour. A dashed edge means that it's in dispute. */
.tag {
  display: inline-flex;
  align-items: center;
  gap: 0.25rem;
  width: auto;
  padding: 0 0.5rem;
  border: 1px solid transparent;
  border-radius: 1rem;
  background: color-mix(in srgb, var(--hue) 13%, transparent);
  color: color-mix(in srgb, var(--hue) 72%, var(--foreground));
  font-size: 0.76rem;
  font-weight: 600;
  line-height: 1.25rem;
  white-space: nowrap;
}
.tag.disputed { border: 1px dashed var(--hue); }
button.tag:hover, .tag[aria-current="true"] {
  background: color-mix(in srgb, var(--hue) 28%, transparent);
}
