.two-by-two :global(.log-buttons) { display: grid; grid-template-columns: 1fr 1fr auto; gap: 0.4rem }
.two-by-two :global(.undo) { grid-area: 1 / 3 / 3 }
