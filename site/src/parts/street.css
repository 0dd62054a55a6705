.night {
  --road: 22px;
  position: relative;
  display: grid;
  grid-template-columns: minmax(0, 1fr);
  align-content: space-between;
  min-height: 14rem;
  padding: 1.25rem 1.5rem 0;
  border-radius: calc(var(--radius) * 2);
  background:
    linear-gradient(#34345a, #2a2a4a) bottom / 100% var(--road) no-repeat,
    radial-gradient(1px 1px at 40px 30px, #fffc, #0000) 0 0 / 173px 97px,
    radial-gradient(1.5px 1.5px at 110px 62px, #fffa, #0000) 0 0 / 281px 131px,
    radial-gradient(ellipse 45% 38% at 12% 100%, #3a3866 98%, #0000),
    radial-gradient(ellipse 55% 30% at 85% 100%, #413c6b 98%, #0000),
    linear-gradient(#171a3d, #2f3168 45%, #7c5a86 75%, #e39a78);
  color: #f6f1e4;
  overflow: hidden;
  isolation: isolate;
}

.moon {
  position: absolute;
  z-index: -1;
  inset: 1.2rem 21% auto auto;
  width: 2.2rem;
  aspect-ratio: 1;
  border-radius: 50%;
  box-shadow: inset -0.5rem -0.25rem #f8eecb;
}

.street { position: relative; display: flex; align-items: end; width: 100%; margin: 0.5rem auto 0 }
.plot { flex: 1; min-width: 0; cursor: pointer }
.plot > :global(.house) { width: 94%; margin-inline: auto }

/* A lamp on the doorstep has the color of what was found there. */
.doorstep { display: grid; place-items: center; height: var(--road) }
.doorstep[data-outcome]::after {
  content: "";
  width: 60%;
  height: 5px;
  border-radius: 3px;
  background: var(--outcome);
  box-shadow: 0 0 8px var(--outcome);
}

.keeper { position: absolute; bottom: 6px; width: 30px; overflow: visible; translate: -8px; pointer-events: none }
.coat { fill: #efe6d2 }
.lantern { fill: #ffdb7a }
.glow { fill: #ffdb7a30 }

@media (prefers-reduced-motion: no-preference) {
  .keeper { transition: left 900ms ease-in-out }
}

@media (width < 40rem) {
  .night { min-height: 10rem; padding-inline: 1rem }
  .moon { display: none }
  .keeper { width: 20px }
}
