.desk { display: flex; height: 100%; }
.desk > :global(.queue) { flex: 0 0 18.5rem; min-width: 0; }

.review {
  display: grid;
  flex: 1;
  grid-template: "finding side" max-content "chart side" max-content "visits visits" 1fr / minmax(0, 1fr) 21.5rem;
  gap: 1rem 1.75rem;
  align-items: start;
  padding: 1.25rem 1.75rem;
  overflow: auto;
}

.finding { grid-area: finding; }
.who { display: flex; gap: 0.6rem; align-items: center; color: var(--muted-foreground); }
h1 { margin: 0.5rem 0 0.35rem; outline: none; }
.reasons { max-width: 46rem; color: var(--muted-foreground); font-size: 0.95rem; }
aside { display: grid; grid-area: side; grid-template-columns: minmax(0, 1fr); gap: 0.75rem; }
aside :global([role=tablist]) { gap: 0; justify-content: space-between; }
aside :global([role=tabpanel]) { padding-top: 0.9rem; }

.all-clear { display: grid; gap: 1.5rem; justify-items: center; width: min(100%, 52rem); margin: auto; padding: 3rem 1rem; }
.all-clear :global(.stats) { width: 100%; }

/* This is drawn as the display over a truck scale. */
.readout {
  display: flex;
  gap: 1rem;
  align-items: baseline;
  padding: 0.5rem 2rem 0.5rem 5rem;
  border-radius: 10px;
  background: var(--housing);
  box-shadow: inset 0 2px 14px #000a;
  color: var(--lamp);
  font: 700 4.5rem var(--printer-font);
  text-shadow: 0 0 16px;
}

.readout small { color: inherit; font-size: 1rem; text-transform: uppercase; }

@media (width < 1200px) {
  .review { grid-template: "finding" "chart" "side" "visits" 1fr / minmax(0, 1fr); }
  aside { grid-template-columns: repeat(auto-fit, minmax(min(19rem, 100%), 1fr)); gap: 1.25rem; align-items: start; }
}

@media (width < 900px) {
  .desk { display: block; height: auto; }
  .review { padding: 1rem; overflow: visible; }
}
