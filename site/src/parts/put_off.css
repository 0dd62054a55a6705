.absence { display: grid; gap: 0.2rem }

form { display: grid; grid-template-columns: minmax(0, 1fr) auto; gap: 0.5rem; margin: 0 }
form > button { align-self: end }

.list { max-height: 20rem; overflow-y: auto }
.list li { align-items: center }
.list a { color: inherit; overflow-wrap: anywhere }
.list button { flex: none }
.list .warning { display: block; color: var(--warning); white-space: normal }
