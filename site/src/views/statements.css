.statement { padding-top: 1.5rem; }
.statement > header { display: flex; gap: 1rem; align-items: center; margin-bottom: 0.75rem; }
hgroup, h2 { margin: 0; }
.balance { display: grid; margin-left: auto; text-align: end; }
.balance small { color: var(--muted-foreground); }
.balance strong { font-size: 1.35rem; line-height: 1.2; }
.reason { white-space: normal; overflow-wrap: anywhere; }
.reason q { display: block; }

.balances { margin: 0; padding: 0.9rem 1.25rem; border: 1px solid var(--border); border-radius: calc(var(--radius) * 1.5); background: var(--card); }
.balances li { display: grid; grid-template-columns: minmax(7rem, 1fr) 4fr 6rem; gap: 0.75rem; align-items: center; margin: 0; }
.balances strong { text-align: end; }
.track { display: flex; align-items: center; height: 100%; min-height: 2rem; background: linear-gradient(var(--input) 0 0) center / 1px 100% no-repeat; }
.track i { height: 1rem; margin-left: 50%; background: var(--dated); }
.track .credit { background: var(--measured); translate: -100%; }

/* Each hauler gets a sheet of their own, which says nothing about the others. */
@media print {
  .screen { display: block; padding: 0; }
  .screen > :not(.statement), button.icon { display: none; }
  .statement + .statement { break-before: page; }
}
