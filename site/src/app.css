.top {
  display: flex;
  flex-wrap: wrap;
  gap: 0.25rem 1.5rem;
  align-items: center;
  padding: 0.5rem 1.25rem;
  background: var(--housing);
  color: var(--foreground);
}

.name { display: flex; gap: 0.5rem; align-items: center; }
.name img { width: 2.6rem; }
.name strong { display: block; font-size: 1rem; line-height: 1.2; }
.period { color: var(--muted-foreground); }
.screens { border: 0; box-shadow: none; }
.waiting { padding: 0 0.45rem; border-radius: 1rem; background: var(--lamp); color: var(--housing); font-size: 0.76rem; font-weight: 700; }
.panel { height: 100%; }
.tools { display: flex; gap: 0.25rem; align-items: center; margin-left: auto; }
.lit { margin-left: 0.5rem; border-color: transparent; background: var(--lamp); color: var(--housing); font-weight: 600; }
.lit :global(svg) { color: inherit; }
.notice { padding: 0.45rem 1.5rem; border-bottom: 1px solid var(--border); background: var(--selected); font-size: 0.82rem; }

/* On a wide screen the frame stays put, and the queue and the ticket scroll by themselves. */
@media screen and (width >= 900px) {
  .app { display: flex; flex-direction: column; height: 100dvh; }
  main { position: relative; flex: 1; min-height: 0; overflow: auto; }
}

@media (width < 900px) {
  .top { gap: 0 0.25rem; padding: 0.5rem 0.6rem 0.25rem; }
  .name { flex: 1; gap: 0.25rem; }
  .name img { width: 2rem; }
  .name strong { font-size: 0.9rem; }
  .screens { order: 1; gap: 0; justify-content: space-between; width: 100%; }
  .lit { margin: 0; }
}

@media print {
  .top, .notice { display: none; }
}
