form { display: grid; grid-template-columns: minmax(0, 1fr); gap: 0.7rem; }
.dates { display: grid; grid-template-columns: repeat(2, minmax(0, 1fr)); gap: 0.6rem; }
input, button { width: 100%; min-width: 0; max-width: none; }
.note { font-size: 0.82rem; }
.note:not(.danger) { color: var(--muted-foreground); }
