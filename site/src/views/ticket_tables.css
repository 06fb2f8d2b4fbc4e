.visits { grid-area: visits; max-height: max(15rem, 64vh - 20.5rem); font-size: 0.82rem; }
.strays { max-height: 24rem; }
.change { margin-right: 0.3rem; color: var(--dated); font-weight: 600; }

.doubtful::before { content: ""; display: inline-block; width: 7px; height: 7px; margin-right: 0.3rem; border-radius: 50%; background: var(--doubt); }
