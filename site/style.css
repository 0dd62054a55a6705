@import "stet/look";

@palette { color: #3d4a8c; gray: warm }

:root {
  --font-heading: "Iowan Old Style", "Palatino Linotype", Palatino, Georgia, "Liberation Serif", serif;
  --font-size: 15px;
  --radius: 8px;
  --background: light-dark(#fbf8f1, #16161d);
  --card: light-dark(#fffefb, #1e1e27);
}

.brand { font-family: var(--font-heading); font-size: 1.15rem }
main.flow { max-width: 74rem }
h1 { font-size: 2.1rem; letter-spacing: -0.01em }
h2 { font-size: 1.3rem }

/* Two fields side by side. */
.pair { display: grid; grid-template-columns: repeat(auto-fit, minmax(11rem, 1fr)); gap: 1rem }
