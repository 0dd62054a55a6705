.ledger { margin: 0.5rem 0 0; padding: 0; list-style: none }

li {
  display: grid;
  grid-template-columns: 6.8rem 6.2rem minmax(0, 1fr) auto;
  align-items: center;
  gap: 0 0.6rem;
  margin: 0;
  padding-block: 0.3rem;
  border-top: 1px solid var(--border);
}

b { display: flex; align-items: center; gap: 0.45rem; color: var(--outcome); font-weight: 600 }
.remark { color: var(--muted-foreground); overflow-wrap: anywhere }

@media (width < 40rem) {
  li { grid-template-columns: 6.8rem minmax(0, 1fr) auto }
  .remark { grid-area: 2 / 2; font-size: 0.88rem }
  button { grid-area: 1 / 3 / 3 }
}
