.chart { padding: 0.6rem 0.5rem 0 2.7rem; color: var(--muted-foreground); font-size: 0.8rem }

.plot-area { position: relative; height: var(--chart-height, 16rem); cursor: crosshair; touch-action: pan-y }
svg { position: absolute; inset: 0; width: 100%; height: 100%; overflow: visible }

.level { position: absolute; inset-inline: 0; border-top: 1px solid var(--border) }
.level span { position: absolute; right: calc(100% + 0.5rem); translate: 0 -50% }

.line {
  fill: none;
  stroke: var(--line, var(--primary-text));
  stroke-width: 2;
  stroke-linejoin: round;
  vector-effect: non-scaling-stroke;
}
.area { fill: var(--primary-text); opacity: 0.1 }

.cursor { position: absolute; inset-block: 0; border-left: 1px solid var(--foreground); pointer-events: none }

.days { position: relative; height: 1.3rem; margin-top: var(--days-gap, 0.5rem) }
.days span { position: absolute; translate: -50%; white-space: nowrap }
.days span:first-child { translate: 0 }
.days span:last-child { translate: -100% }

@media (width < 40rem) {
  .days span:nth-child(even) { display: none }
}
