section { margin-top: 2rem }
.kinds { display: flex; flex-wrap: wrap; gap: 0.9rem }
fieldset { display: block; flex: 1 1 16rem; min-width: 0; margin: 0; padding: 1rem 1.15rem; border: 1px solid var(--border); border-radius: 0.9rem; background: var(--card) }
legend { float: left; width: 100%; margin: 0; padding: 0; font-size: 1.05rem; font-weight: 600 }
small { display: block; clear: both; color: var(--muted-foreground) }

.boxes { display: flex; flex-wrap: wrap; gap: 0.4rem; margin-top: 0.7rem }
label { display: flex; align-items: center; gap: 0.5rem; min-height: 2.5rem; margin: 0; padding: 0.25rem 0.7rem; border: 1px solid var(--border); border-radius: var(--radius); font-weight: 400; cursor: pointer }
label:has(:checked) { border-color: var(--primary-text); background: var(--tile) }
input { flex: none; margin: 0 }
