.site { display: flex; align-items: center; gap: 0.7rem; padding-block: 0.15rem }
.site > div { display: grid; overflow-wrap: anywhere }
.portrait { flex: none; width: 1.4rem; margin-top: -0.3rem }
.row-link { font: 600 1.05rem var(--font-heading) }
small { color: var(--muted-foreground); font-weight: normal }

/* The names keep their room, even if the table then has to scroll. */
@media (width >= 40rem) {
  .site { min-width: 13rem }
}

/* On a tablet, the columns close up and their words wrap, so that they all fit. */
@media (40rem <= width < 76rem) {
  .site { min-width: 9rem; gap: 0.5rem }
  .site > div { flex: 1 }
  .sites :global(:is(th, td)) { padding-inline: 0.3rem; font-size: 0.88rem }
  .sites :global(:is(th, th *, td, .badge)) { white-space: normal }
  .sites :global(th button) { height: auto; padding-block: 0.3rem; line-height: 1.2; text-align: end }
  .sites :global(.badge) { width: min-content; margin-inline: 0; padding: 0.15rem 0.3rem; line-height: 1.2 }
  small { contain: inline-size; overflow: hidden; text-overflow: ellipsis; white-space: nowrap }
}
