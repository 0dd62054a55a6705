.progress { margin-bottom: 0.7rem }

.stops {
  margin: 0;
  padding: 0;
  border: 1px solid var(--border);
  border-radius: var(--radius);
  background: var(--card);
  list-style: none;
  overflow: hidden;
}

header { display: flex; align-items: start; justify-content: space-between; gap: 1rem }
hgroup p { color: #d5d2ea }
header > :global(button) { flex: none; background: #ffffff22 }
