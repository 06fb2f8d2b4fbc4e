@import "stet/look";

@palette { color: #1f6b57; gray: warm }

:root {
  --radius: 6px;
  --housing: #17302a;
  --lamp: #ffc24b;
  --doubt: light-dark(#e8a013, #f0b03a);
}

/* A vehicle's name, drawn as its number plate. */
.plate {
  padding: 0.05rem 0.5rem;
  border: 1.5px solid;
  border-radius: 4px;
  color: var(--foreground);
  font-weight: 700;
  letter-spacing: 0.04em;
}
