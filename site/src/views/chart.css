.chart {
  grid-area: chart;
  margin: 0;
  padding: 2.25rem 1.5rem 0.75rem 4rem;
  border: 1px solid var(--border);
  border-radius: calc(var(--radius) * 1.5);
  background: var(--card);
  user-select: none;
}

svg { display: block; width: 100%; height: clamp(14rem, 36vh, 24rem); margin-bottom: 2.1rem; overflow: visible; }
.draggable { touch-action: none; }
text { fill: var(--muted-foreground); font-size: 0.72rem; text-anchor: middle; }
.weight-label { text-anchor: end; }
.gridline { stroke: var(--border); }
.tick { stroke: var(--input); }

.load { fill: var(--load); }
.cap { stroke: var(--load-edge); stroke-width: 3; }
.doubtful .load { fill: var(--doubt); }
.doubtful .cap { stroke: var(--warning); }
.unknown { fill: var(--warning); font-size: 0.9rem; font-weight: 700; }
.level { stroke: var(--foreground); stroke-width: 1.5; }
.level.dated { stroke: var(--dated); stroke-width: 2.5; }
.exit { r: var(--exit-radius, 5px); fill: var(--measured); stroke: var(--card); stroke-width: 1.5; }
.estimate { r: var(--exit-radius, 5px); fill: var(--card); stroke: var(--foreground); stroke-width: 1.5; }
.stray { fill: var(--card); stroke: var(--dated); stroke-width: 3; }
.pin line { stroke: var(--foreground); stroke-dasharray: 2 2; }
.pin text { fill: var(--foreground); font-weight: 700; }
.target { fill: var(--foreground); fill-opacity: 0; cursor: pointer; }
.target:hover { fill-opacity: 0.08; }

.legend { display: flex; flex-wrap: wrap; gap: 0.2rem 1rem; margin: 0; padding: 0; color: var(--muted-foreground); font-size: 0.76rem; }
.chart .legend { justify-content: center; margin-left: -2.75rem; }
.legend li { display: flex; gap: 0.4rem; align-items: center; margin: 0; }
.key-load { width: 7px; height: 14px; background: var(--load); }
.key-doubtful { width: 7px; height: 14px; background: var(--doubt); }
.key-exit { width: 9px; height: 9px; border-radius: 50%; background: var(--measured); }
.key-estimate { width: 10px; height: 10px; border: 1.5px solid var(--foreground); border-radius: 50%; }
.key-stray { width: 11px; height: 11px; border: 2px solid var(--dated); border-radius: 50%; }
.key-stored { width: 16px; height: 1.5px; background: var(--foreground); }
.key-dated { width: 16px; height: 2.5px; background: var(--dated); }
