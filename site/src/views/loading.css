.loading { width: min(36rem, 100vw - 2rem); }
.empty { padding: 1.5rem; }
.format { display: grid; grid-template-columns: auto 1fr; gap: 0.2rem 1rem; margin: 0; font-size: 0.85rem; }
.format dt, .format dd { margin: 0; }
.skipped, .lost { padding: 0.5rem 0.9rem; border: 0; border-radius: var(--radius); background: var(--warning-soft); }
.skipped ul, .lost ul { max-height: 11rem; margin: 0; padding: 0; overflow: auto; font-size: 0.85rem; list-style: none; }
