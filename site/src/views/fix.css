section { margin-top: 3rem; scroll-margin-top: 1rem }
h2 { margin: 0; font-size: clamp(1.35rem, 2.8vw, 1.9rem); line-height: 1.15 }
.why { margin: 0.4rem 0 1.1rem; color: var(--muted-foreground) }
.alert { margin: 0 0 1.1rem }

.details { display: flex; flex-wrap: wrap; align-items: start; gap: 0.9rem; margin-top: 1.1rem }
.panel { flex: 1 1 22rem; padding: 1rem 1.15rem; border: 1px solid var(--border); border-radius: 0.9rem; background: var(--card) }
h3 { margin: 0 0 0.6rem; font-size: 1.05rem }

.steps, .parts { display: grid; gap: 0.6rem; margin: 0; padding: 0; list-style: none }
li { display: flex; gap: 0.75rem; margin: 0 }
.steps li { counter-increment: step; align-items: baseline }
.steps li::before {
  content: counter(step);
  flex: none;
  width: 1.6rem;
  border-radius: 50%;
  background: var(--tile);
  font-size: 0.8rem;
  font-weight: 700;
  line-height: 1.6rem;
  text-align: center;
}

.parts { outline: none }
.parts li { flex-wrap: wrap; align-items: center }
.thumb { flex: none; width: 6rem; padding: 0.25rem; border-radius: 0.5rem; background: var(--tile) }
.what { display: grid; flex: 1 1 9rem; line-height: 1.3 }
.what strong { font-weight: 600 }
.what small { color: var(--muted-foreground) }
.total { display: flex; justify-content: space-between; margin: 0.8rem 0 0; padding-top: 0.7rem; border-top: 1px solid var(--border) }
.none { margin: 0; color: var(--muted-foreground) }
.none + .parts:has(li) { margin-top: 0.6rem }
