.days, .added, .removed { pointer-events: none; }
.days { fill: var(--dated); fill-opacity: 0.07; }
.added { fill: var(--dated); fill-opacity: 0.65; }
.removed { fill: var(--card); fill-opacity: 0.85; stroke: var(--dated); stroke-dasharray: 2 2; }

.handle { cursor: ew-resize; fill: var(--dated); }
.handle.weight { cursor: ns-resize; }
.handle:hover { filter: brightness(1.2); }
.reach { stroke: transparent; stroke-width: 10; }
.edge { stroke: var(--dated); }
.proposed { stroke: var(--dated); stroke-width: 2.5; stroke-dasharray: 6 3; }
.first_day .grip { translate: -9px; }
.tag { translate: -42px 8px; }
text { fill: var(--card); font-size: 12px; font-weight: 700; text-anchor: middle; }

@media (pointer: coarse) {
  .reach { stroke-width: 24; }
}
