.rules { display: grid; gap: 0.5rem; margin: 0; padding: 0 }
.rules > :global(li) { margin: 0; padding: 0.6rem 0.75rem 0.6rem 0.4rem; border: 1px solid var(--border); border-radius: var(--radius); background: var(--card) }
.rule { flex: 1; min-width: 0; display: flex; flex-wrap: wrap; gap: 0.25rem 0.5rem; align-items: center; justify-content: end; overflow-wrap: anywhere }
.rule > div { flex: 1 1 12rem }
.rule strong { font-weight: 600 }
.is-off > div { color: var(--muted-foreground); text-decoration: line-through }

@media (width < 30rem) {
  .rule > div { flex-basis: 100% }
}

footer { display: flex; flex-wrap: wrap; gap: 1rem; align-items: center; justify-content: space-between }
