.stop {
  display: flex;
  flex-wrap: wrap;
  align-items: center;
  gap: 0.5rem 0.9rem;
  margin: 0;
  scroll-margin-block: 5rem;
  padding: 0.7rem 0.5rem 0.7rem 1rem;
  border-bottom: 1px solid var(--border);
}
.stop[aria-current] { box-shadow: inset 4px 0 var(--warning-mark) }
.stop:last-child { border-bottom: 0 }

.portrait { flex: none; width: 1.8rem; margin-top: -0.4rem }
.about { flex: 1 1 14rem; min-width: 0 }
.done { background: var(--background) }
.done .name { color: var(--muted-foreground) }

.title { display: flex; align-items: baseline; column-gap: 0.6rem }
.title > :global(.site-link) { flex: 1; min-width: 3rem }
.name { font: 600 1.15rem var(--font-heading); color: inherit; text-decoration: none; overflow-wrap: anywhere }
.name:hover { text-decoration: underline }

.why, .note { margin: 0.15rem 0 0; color: var(--muted-foreground); font-size: 0.88rem }
.note { font-style: italic; overflow-wrap: anywhere }
.why > :global(.badge) { padding-block: 0; font-size: 0.78rem; vertical-align: middle; margin-inline-end: 0.15rem }
.worth { white-space: nowrap }
.stays { margin: 0.15rem 0 0; font-size: 0.88rem }

/* "Not tonight" and Undo take turns in one place, so the other buttons never shift. */
.not-tonight, .stop :global(.undo) { flex: none; width: 3.4rem }
.stop :global(.undo:disabled) { display: none }
.not-tonight { align-self: stretch; height: auto; padding: 0; color: var(--muted-foreground); font-size: 0.82rem; line-height: 1.1; white-space: normal }

@media (width < 40rem) {
  .stop { padding-inline: 0.75rem }
  .stop > :global(.log-buttons) { flex-basis: 100% }
}
