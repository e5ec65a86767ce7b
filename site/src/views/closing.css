.alert { flex-basis: 100%; margin: 0 }

.fixes { display: flex; flex-wrap: wrap; flex-basis: 100%; gap: 0.9rem; margin-bottom: 0.5rem }
.fix { display: grid; grid-template-rows: auto 1fr auto; justify-items: start; flex: 1 1 22rem; gap: 0.6rem; padding: 1rem 1.15rem; border: 1px solid var(--border); border-radius: 0.9rem; background: var(--card) }
h3 { margin: 0; font-size: 1.05rem }
ul { margin: 0; padding: 0; list-style: none }
.fix button { height: auto; padding-block: 0.35rem; text-align: start; white-space: normal }
