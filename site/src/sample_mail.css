.samples { display: grid; grid-template-columns: minmax(0, 1fr); gap: 1rem; align-content: start; width: min(100%, 76rem); margin-inline: auto; padding: 1.75rem 1.5rem 4rem }
.samples .panel { background: var(--background) }
.outcomes { display: flex; flex-wrap: wrap; gap: 0.25rem; margin: 0; padding: 0; list-style: none; white-space: normal }
.outcomes li { margin: 0; padding: 0.05rem 0.5rem; border-radius: 0.7rem; background: var(--route-tint) }

@media (width < 48rem) {
  .samples { padding: 1rem 1rem 3rem }
}
