@import "stet/look";

@palette { color: #1f6b57; gray: warm }

:root {
  --radius: 6px;
  --printer-font: ui-monospace, "SF Mono", Consolas, "Liberation Mono", monospace;
  --housing: #17302a;
  --lamp: #ffc24b;
  --doubt: light-dark(#e8a013, #f0b03a);
  --load: light-dark(#c2ccc7, #4a5752);
  --load-edge: light-dark(#66756f, #9aaaa3);
  --measured: light-dark(#0c7a5b, #4fd6a8);
  --dated: light-dark(#2f5fd0, #85a9ff);
}

/* A vehicle's name, drawn as its number plate. */
.plate {
  padding: 0.05rem 0.5rem;
  border: 1.5px solid;
  border-radius: 4px;
  color: var(--foreground);
  font-weight: 700;
  letter-spacing: 0.04em;
}

/* In their usual corner, toasts would cover the button for the next decision. */
.toasts { --toasts-inset: auto auto 1rem 1rem; }

p { margin: 0; }

/* Any screen but the desk. */
.screen { display: grid; grid-template-columns: minmax(0, 1fr); gap: 1.25rem; max-width: 78rem; margin: auto; padding: 1.75rem clamp(1rem, 3vw, 2rem) 3rem; }
.screen > *, .screen h1 { margin: 0; }
