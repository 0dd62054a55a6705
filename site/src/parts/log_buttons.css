.log-buttons { display: flex; align-items: center; gap: 0.3rem }

.outcome { gap: 0.3rem; padding-inline: 0.5rem; border: 1px solid var(--border); background: var(--card); font-size: 0.9rem; transition: rotate 120ms, background 120ms }
.outcome:hover { border-color: var(--outcome) }
.outcome :global(svg) { color: var(--outcome) }

/* A logged outcome looks like a rubber stamp. */
.outcome[aria-pressed="true"] {
  border-color: var(--outcome);
  background: color-mix(in srgb, var(--outcome) 13%, var(--card));
  box-shadow: inset 0 0 0 1px var(--outcome);
  color: var(--outcome);
  rotate: -2deg;
}

.undo:disabled { visibility: hidden }

@media (width < 40rem) {
  .log-buttons { gap: 0.25rem }
  .outcome { flex: auto; flex-direction: column; gap: 0.1rem; height: auto; padding: 0.4rem 0; font-size: 0.85rem }
}
