.progress { margin-bottom: 0.7rem }

.stops {
  margin: 0;
  padding: 0;
  border: 1px solid var(--border);
  border-radius: var(--radius);
  background: var(--card);
  list-style: none;
  overflow: hidden;
}

header { display: flex; align-items: start; justify-content: space-between; gap: 1rem }
hgroup p { color: #d5d2ea }
header > :global(button) { flex: none; background: #ffffff22 }

.freshness { display: grid; grid-template-columns: auto 1fr; align-items: center; gap: 0.6rem 0.8rem; color: inherit; text-decoration: none }
.fresh-now { font: 600 2.3rem / 1 var(--font-heading) }
.gauge { grid-column: 1 / -1; height: 0.4rem; border-radius: 1rem; background: var(--accent); overflow: hidden }
.gauge span { display: block; height: 100%; background: var(--same); transition: width 500ms }

.tonight { display: grid; grid-template-columns: minmax(0, 1fr); gap: 1rem }
.keys { padding-inline: 0.5rem; color: var(--muted-foreground); font-size: 0.9rem }
