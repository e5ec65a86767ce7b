header { display: flex; flex-wrap: wrap; align-items: end; justify-content: space-between; gap: 0.75rem 1.5rem; margin-bottom: 1.1rem }
h1 { margin: 0; font-size: clamp(1.5rem, 3.2vw, 2.25rem); line-height: 1.15; outline: none }
.alert { margin: 0 0 1.1rem }
.legend { margin: 0.6rem 0.25rem 1.1rem; color: var(--muted-foreground); font-size: 0.8rem }

.findings { display: flex; flex-wrap: wrap; align-items: start; gap: 0.9rem; margin: 0; padding: 0; list-style: none }
li { flex: 3 1 20rem; margin: 0; padding: 1rem 1.15rem; border: 1px solid var(--border); border-radius: 0.9rem; background: var(--card) }
li.fine { flex: 1 1 15rem }
li p { margin: 0.4rem 0 0 }
li.fine p { color: var(--muted-foreground) }
b { font-weight: 600 }

h2 { display: flex; align-items: center; gap: 0.55rem; margin: 0; font-size: 1.05rem }
h2::before { content: ""; flex: none; width: 1.05rem; height: 0.75rem; border-radius: 0.2rem; background: var(--tint, #34424f) }
[data-picture="0"] { --tint: var(--picture-0) }
[data-picture="1"] { --tint: var(--picture-1) }
[data-picture="2"] { --tint: var(--picture-2) }
h3 { margin: 0.9rem 0 0; color: var(--muted-foreground); font-size: 0.8rem; font-weight: 600 }
