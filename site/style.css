@import "stet/look";

@palette { color: #3d4a8c; gray: warm }

:root {
  --font-heading: "Iowan Old Style", "Palatino Linotype", Palatino, Georgia, "Liberation Serif", serif;
  --font-size: 15px;
  --radius: 8px;
  --background: light-dark(#fbf8f1, #181716);
  --card: light-dark(#fffefb, #211f1d);

  --changed: light-dark(#a35a00, #f5b955);
  --same: light-dark(#34705c, #79c4a8);
  --moved: light-dark(#6a4bb5, #b6a1f5);
  --last-read: light-dark(#3f6694, #92b6e0);
  --failed: light-dark(#b3322e, #f58a80);
}

/* Each outcome has one color, wherever it's shown. */
[data-outcome="changed"] { --outcome: var(--changed) }
[data-outcome="same"] { --outcome: var(--same) }
[data-outcome="moved"] { --outcome: var(--moved) }
[data-outcome="failed"] { --outcome: var(--failed) }
[data-outcome="last read"] { --outcome: var(--last-read) }

.brand { font-family: var(--font-heading); font-size: 1.15rem }
main.flow { max-width: 76rem }
h1 { font-size: clamp(1.6rem, 5vw, 2.1rem); letter-spacing: -0.01em }
h2 { font-family: var(--font-heading); font-size: 1.3rem }

/* Each has a shape too, for those who can't tell the colors apart. */
.visit-mark { display: inline-block; flex: none; width: 0.7rem; height: 0.7rem; background: var(--outcome) }
.visit-mark[data-outcome="changed"] { border-radius: 50% }
.visit-mark[data-outcome="same"] { border: 2px solid var(--outcome); border-radius: 50%; background: none }
.visit-mark[data-outcome="moved"] { clip-path: polygon(0 0, 100% 50%, 0 100%) }
.visit-mark[data-outcome="last read"] { clip-path: polygon(50% 0, 100% 50%, 50% 100%, 0 50%) }
.visit-mark[data-outcome="failed"] {
  clip-path: polygon(20% 0, 50% 30%, 80% 0, 100% 20%, 70% 50%, 100% 80%, 80% 100%, 50% 70%, 20% 100%, 0 80%, 30% 50%, 0 20%);
}

/* Two fields side by side. */
.pair { display: grid; grid-template-columns: repeat(auto-fit, minmax(11rem, 1fr)); gap: 1rem }

/* A main column, with cards beside it that drop below on a narrow screen. */
.with-aside { display: grid; grid-template-columns: minmax(0, 1fr) 17.5rem; align-items: start; gap: 1.75rem; padding-block: 0.5rem }
.with-aside > aside { display: grid; grid-template-columns: minmax(0, 1fr); gap: 1rem }
.with-aside > aside .card { --gap: 0.7rem }
.with-aside > aside .card > button { width: 100% }
.with-aside > aside h2 { font-size: 1.1rem }

@media (width < 64rem) {
  .with-aside { grid-template-columns: minmax(0, 1fr) }
}

@media (width < 40rem) {
  .stats dt + dd { font-size: 1.5rem }
}
