.alert { max-width: none; margin-top: 1rem }
.list { max-height: 20rem; overflow-y: auto }
.list li { align-items: center }
.list a { color: inherit; overflow-wrap: anywhere }
