.site { display: flex; align-items: center; gap: 0.7rem; padding-block: 0.15rem }
.site > div { display: grid; overflow-wrap: anywhere }
.portrait { flex: none; width: 1.4rem; margin-top: -0.3rem }
.row-link { font: 600 1.05rem var(--font-heading) }
small { color: var(--muted-foreground); font-weight: normal }

/* Between a phone's cards and a wide screen, the table scrolls and the names keep their room. */
@media (width >= 40rem) {
  .site { min-width: 13rem }
}
