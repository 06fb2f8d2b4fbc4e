.queue { padding: 0 0.75rem 1rem; overflow: auto; background: var(--sidebar); border-right: 1px solid var(--border); }

h2 {
  display: flex;
  justify-content: space-between;
  margin: 1.25rem 0.75rem 0.4rem;
  color: var(--muted-foreground);
  font-size: 0.72rem;
  letter-spacing: 0.07em;
  text-transform: uppercase;
}

.case {
  display: grid;
  grid-template-columns: minmax(0, 1fr) auto;
  gap: 0.05rem 0.5rem;
  align-items: baseline;
  width: 100%;
  padding: 0.55rem 0.75rem;
  border-radius: var(--radius);
  text-align: start;
}

.case:hover { background: var(--secondary); }
.case[aria-current] { background: var(--card); box-shadow: inset 3px 0 var(--doubt), 0 0 0 1px var(--border), 0 1px 4px #0001; }
.headline, small { grid-column: 1 / -1; }
.stake, small { color: var(--muted-foreground); font-size: 0.76rem; }
strong, small { overflow: hidden; text-overflow: ellipsis; white-space: nowrap; }

@media (width < 900px) {
  .queue { display: flex; gap: 0.5rem; padding: 0.6rem; border-right: 0; border-bottom: 1px solid var(--border); }
  section { display: contents; }
  h2 { display: none; }
  .case { flex: 0 0 16.5rem; }
}
