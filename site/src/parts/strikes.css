.strikes { display: inline-flex; flex: none; gap: 3px }
.strikes > span { width: 0.6rem; height: 0.6rem; border: 1.5px solid var(--failed); border-radius: 50% }
.struck { background: var(--failed) }
