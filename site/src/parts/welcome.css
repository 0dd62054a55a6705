.welcome { display: grid; grid-template-columns: minmax(0, 1fr); justify-items: center; gap: 1.2rem; text-align: center }
h1 { margin: 1.5rem auto; text-align: center; font-size: clamp(1.8rem, 4.5vw, 2.7rem); line-height: 1.15 }
h1 span { display: block }
.lead { max-width: 38rem; margin: 0; color: var(--muted-foreground); font-size: 1.1rem }

ol {
  display: grid;
  grid-template-columns: repeat(auto-fit, minmax(14rem, 1fr));
  gap: 1.5rem 2.5rem;
  width: min(100%, 58rem);
  margin: 1rem 0 0;
  padding: 1.5rem 0 0;
  border-top: 1px solid var(--border);
  color: var(--muted-foreground);
  list-style: none;
}
li { margin: 0; text-wrap: balance }
h2 { margin-bottom: 0.3rem; color: var(--foreground); font-size: 1.2rem }

.sample-note { max-width: none; padding: 0.5rem; border-radius: var(--radius); background: var(--selected); font-size: 0.88rem; text-align: center }
.sample-note button { font-size: inherit }
