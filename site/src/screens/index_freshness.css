.readout { flex: 1 1 20rem; margin: 0 }

.if-kept { --line: var(--same); stroke-dasharray: 5 4 }
.if-stopped { --line: var(--failed); stroke-dasharray: 2 4 }

.future {
  position: absolute;
  inset-block: 0;
  right: 0;
  border-left: 1px solid var(--input);
  background: color-mix(in srgb, var(--foreground) 3%, transparent);
  pointer-events: none;
}
.future span { position: absolute; right: calc(100% + 0.4rem); bottom: 0.2rem }

.legend { --gap: 0.3rem 1.4rem; justify-content: center; color: var(--muted-foreground); font-size: 0.88rem }
.legend span::before {
  content: "";
  display: inline-block;
  width: 1.4rem;
  margin-inline-end: 0.45rem;
  border-top: 2px solid var(--line, var(--primary-text));
  vertical-align: middle;
}
.legend .if-kept::before { border-top-style: dashed }
.legend .if-stopped::before { border-top-style: dotted }

.evening { --gap: 0.5rem; flex: 0 1 19rem }
