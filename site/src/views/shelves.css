.shelves { width: min(100vw, 46rem); max-width: none }
header { display: flex; flex-wrap: nowrap; align-items: start; justify-content: space-between; gap: 1rem }
header h2 { margin: 0 }
header p { margin: 0.25rem 0 0; color: var(--muted-foreground) }
.row { flex-wrap: nowrap; margin-block: 1rem }
.row > button { flex: none }

.title { display: flex; align-items: center; gap: 0.75rem; line-height: 1.3 }
.title strong { display: block; font-weight: 600 }
.title small { color: var(--muted-foreground); font-weight: 400 }
.thumb { flex: none; width: 5.5rem; padding: 0.15rem; border-radius: 0.5rem; background: var(--tile) }

.counter { display: inline-flex; align-items: center; gap: 0.25rem }
.counter input { width: 2.9rem; padding-inline: 0.2rem; font-weight: 650; text-align: center }
.none-left input { color: var(--muted-foreground); font-weight: 400 }
