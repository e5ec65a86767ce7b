.choices {
  display: grid;
  grid-template-columns: repeat(auto-fill, minmax(min(11.5rem, 42vw), 1fr));
  gap: 0.75rem;
  margin: 0;
  padding: 0;
  list-style: none;
}
.choices.few .drawing { aspect-ratio: auto; padding-block: 0.9rem }
.choices.few { grid-template-columns: repeat(auto-fit, minmax(13rem, 1fr)); gap: 1rem }
li { margin: 0 }

.choice {
  display: flex;
  flex-direction: column;
  gap: 0.15rem;
  height: 100%;
  padding: 0.6rem 0.6rem 0.75rem;
  border: 1px solid var(--border);
  border-radius: 0.9rem;
  background: var(--card);
  color: inherit;
  text-align: center;
  text-decoration: none;
  line-height: 1.25;
  transition: border-color 120ms, box-shadow 120ms;
}
.choice.known { border-color: var(--primary) }
.choice:hover { border-color: var(--primary); box-shadow: 0 0 0 3px color-mix(in oklab, var(--primary) 25%, transparent) }
small { color: var(--muted-foreground) }

.drawing {
  display: flex;
  flex-direction: column;
  align-items: center;
  justify-content: center;
  gap: 0.4rem;
  aspect-ratio: 16 / 10;
  margin-bottom: 0.45rem;
  padding: 0.5rem 0.35rem;
  border-radius: 0.55rem;
  background: var(--tile);
  color: var(--muted-foreground);
}
.drawing > :global(svg[stroke]) { width: 2.25rem; height: 2.25rem }

.choices:has(.machine + :global(svg)) .drawing { aspect-ratio: 1 }
.machine + :global(svg) { margin-top: 0.3rem }

.machine { width: 78% }
.monitor-ledger { width: 58% }
.monitor-clerk { width: 65% }
.monitor-draft { width: 73% }
.monitor-vista { width: 84% }
.socket { width: 90% }
.pair { display: grid; grid-template-columns: 1fr 1fr; gap: 0.5rem; width: min(92%, 15rem) }

/* The answer that ends the interview is a bar under the others. */
.last-word { grid-column: 1 / -1 }
.last-word .choice { flex-direction: row; flex-wrap: wrap; align-items: center; justify-content: center; gap: 0 0.6rem; padding: 0.8rem; border-color: var(--primary) }
.choices .last-word .choice .drawing { aspect-ratio: auto; margin: 0; padding: 0; background: none; color: var(--primary-text) }
.last-word .drawing > :global(svg[stroke]) { width: 1.5rem; height: 1.5rem }
