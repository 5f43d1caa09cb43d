.editor { width: min(40rem, 100vw - 2rem) }
form { max-width: none }

.clauses { display: grid; gap: 0.5rem }
.clauses > button { justify-self: start }
.fields { display: flex; flex-wrap: wrap; gap: 0.4rem; align-items: center }
.fields > :global(:is(select, input)) { flex: 1 1 10rem; width: auto; min-width: 0 }
.fields > :is(select, span).sense { flex: 0 0 6rem }
span.sense { padding-left: 0.7rem }

.impact { padding: 0.7rem 0.9rem; border-radius: var(--radius); background: var(--route-tint) }
.impact strong { font-weight: 600 }
.impact ul { max-height: 8rem; margin: 0.25rem 0 0; overflow: auto }
.impact ul:empty { display: none }
.impact li { margin: 0 }
