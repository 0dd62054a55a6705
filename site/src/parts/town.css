.town {
  padding: 1.25rem 1.5rem 1.5rem;
  border: 0;
  border-radius: calc(var(--radius) * 2);
  background: linear-gradient(#171a3d, #2f3168);
  color: #f6f1e4;
}
p { color: #d5d2ea }

.houses { display: grid; grid-template-columns: repeat(auto-fill, minmax(2rem, 1fr)); row-gap: 0.3rem }
a { padding-inline: 2px; border-bottom: 3px solid #4a4a7a }
a:hover { filter: brightness(1.35) }
