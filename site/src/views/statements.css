.statement { padding-top: 1.5rem; }
.statement > header { display: flex; gap: 1rem; align-items: center; margin-bottom: 0.75rem; }
hgroup, h2 { margin: 0; }
.balance { display: grid; margin-left: auto; text-align: end; }
.balance small { color: var(--muted-foreground); }
.balance strong { font-size: 1.35rem; line-height: 1.2; }

/* Each hauler gets a sheet of their own, which says nothing about the others. */
@media print {
  .screen { display: block; padding: 0; }
  .screen > :not(.statement), button.icon { display: none; }
  .statement + .statement { break-before: page; }
}
