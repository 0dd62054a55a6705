.nameplate { flex: 1 1 20rem; display: flex; align-items: center; gap: 1.1rem; min-width: 0 }
.nameplate > div { min-width: 0 }
.portrait { flex: none; width: 3.4rem }
h1 { margin-bottom: 0.3rem; overflow-wrap: anywhere }
.gap { margin: 0.4rem 0 0; color: var(--muted-foreground) }
.note { margin-top: 0.4rem; color: var(--muted-foreground); font-style: italic; overflow-wrap: anywhere }

.outage { display: flex; align-items: center; gap: 0.8rem }
.outage p { max-width: none; margin: 0 }

.addresses { overflow-wrap: anywhere }

/* On a phone, logging a visit comes before the long list of old ones. */
@media (width < 64rem) {
  aside { order: -1 }
}
