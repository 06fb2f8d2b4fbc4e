.visits { display: grid; grid-area: visits; grid-template-columns: minmax(0, 1fr); gap: 0.75rem; }
.strays { max-height: 24rem; }
.change { margin-right: 0.3rem; color: var(--dated); font-weight: 600; }
