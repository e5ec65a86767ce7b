.asking { display: grid; gap: 2rem; align-items: start }
@media (min-width: 60rem) {
  .asking:has(:global(figure)) { grid-template-columns: 1fr 24rem }
}

section > header { display: flex; align-items: center; gap: 1rem; margin-bottom: 1.25rem }
h1 { margin: 0; font-size: clamp(1.3rem, 2.4vw, 1.75rem); line-height: 1.2; outline: none }
hgroup p { margin: 0.35rem 0 0; color: var(--muted-foreground) }
.open-end { flex: none; width: clamp(5rem, 12vw, 7.5rem); padding: 0.75rem 0.25rem; border-radius: 0.75rem; background: var(--tile) }

.trail { display: flex; align-items: start; gap: 0.75rem; margin-bottom: 1.5rem }
.trail > a { flex: none }
ol { display: flex; flex-wrap: wrap; gap: 0.15rem 0; margin: 0.25rem 0 0; padding: 0; list-style: none; font-size: 0.85rem }
li { margin: 0; color: var(--muted-foreground) }
li + li::before { content: "›" / ""; margin: 0 0.45rem }
li a { color: inherit; text-decoration: none }
li a:hover { color: var(--primary-text); text-decoration: underline }
li.starts-screen a { color: var(--foreground); font-weight: 600 }

/* A phone has room for one line, which scrolls, and starts at the latest answer. */
@media (max-width: 40rem) {
  .answers { display: flex; flex-direction: row-reverse; overflow-x: auto; scrollbar-width: none }
  ol { flex: none; flex-wrap: nowrap; margin-inline-end: auto; white-space: nowrap }
}
