.timeline { --chart-height: 10rem; --days-gap: 1.7rem; --gap: 0.4rem }
.readout { margin: 0; color: var(--muted-foreground) }
.visit-mark { position: absolute; top: calc(100% + 0.55rem); translate: -50% }
