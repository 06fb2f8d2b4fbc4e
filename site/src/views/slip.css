/* The mask gives the paper its torn edge. */
.slip {
  padding: 0.9rem 1.1rem 1.3rem;
  background: light-dark(#fbf1cf, #37321f);
  font: 0.84rem / 1.6 var(--printer-font);
  mask: conic-gradient(from -45deg at bottom, #0000, #000 1deg 89deg, #0000 90deg) 50% / 12px 100%;
}

header {
  display: flex;
  gap: 0.5rem;
  align-items: center;
  justify-content: space-between;
  margin-bottom: 0.5rem;
  padding-bottom: 0.5rem;
  border-bottom: 1px dashed var(--input);
}

h2 { font: inherit; font-weight: 700; text-transform: uppercase; }
h2, p, dl, dd { margin: 0; }
dl { display: block; }
dl > div { display: flex; justify-content: space-between; }
dt { color: inherit; font: inherit; }
.sum { margin-top: 0.2rem; padding-top: 0.2rem; border-top: 1px solid; font-weight: 700; }
.recorded { padding-left: 2ch; color: var(--muted-foreground); }
.why { margin-top: 0.5rem; padding-top: 0.5rem; border-top: 1px dashed var(--input); overflow-wrap: anywhere; }

.stamp {
  flex: none;
  padding: 0 0.45rem;
  border: 3px double;
  border-radius: 4px;
  color: var(--success);
  font-weight: 700;
  letter-spacing: 0.08em;
  text-transform: uppercase;
  rotate: -8deg;
}

.stamp.doubtful, .stamp.void { color: var(--destructive); }
