.home { display: grid; grid-template-columns: minmax(0, 1fr); gap: 1.5rem }
h1 { margin: 0; font-size: clamp(1.75rem, 4vw, 2.6rem); line-height: 1.1; letter-spacing: -0.03em; outline: none }
hgroup p { margin: 0.5rem 0 0; color: var(--muted-foreground); font-size: 1.05rem }
h2 { margin: 0 0 0.75rem; font-size: 1.2rem }

/* The example is too tall for a phone. Elsewhere it goes between the headline and the question. */
.example { display: none; position: relative }
@media (min-width: 62rem) {
  .example { display: block; grid-row: 2 }
}

.caption { position: absolute; top: 0.8rem; left: 1.1rem; z-index: 1; margin: 0; color: #a9b8c6; font-size: 0.8rem }

.samples { display: grid; grid-template-columns: repeat(auto-fill, minmax(min(20rem, 100%), 1fr)); gap: 1rem; margin: 0; padding: 0; list-style: none }
li { margin: 0 }
a {
  display: grid;
  align-content: space-between;
  gap: 0.5rem;
  height: 100%;
  padding: 0.9rem 1.1rem;
  border: 1px solid var(--border);
  border-radius: 0.9rem;
  background: var(--card);
  color: inherit;
  text-decoration: none;
}
a:hover { border-color: var(--primary) }
small { display: flex; align-items: center; justify-content: space-between; color: var(--muted-foreground) }
