form { display: grid; grid-template-columns: minmax(0, 1fr); gap: 0.7rem; }
.weights { display: grid; grid-auto-columns: minmax(0, 1fr); grid-auto-flow: column; gap: 0.6rem; }
.weights input, .why, button { width: 100%; min-width: 0; max-width: none; }
.note { font-size: 0.82rem; }
.note:not(.danger) { color: var(--muted-foreground); }
