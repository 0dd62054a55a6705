.progress { margin-bottom: 0.7rem }

.stops {
  margin: 0;
  padding: 0;
  border: 1px solid var(--border);
  border-radius: var(--radius);
  background: var(--card);
  list-style: none;
  overflow: hidden;
}
