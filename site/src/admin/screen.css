.admin { display: grid; grid-template-columns: 12rem minmax(0, 1fr); gap: 1rem 1.5rem; align-content: start; align-items: start; width: min(100%, 62rem); margin-inline: auto; padding: 1.75rem 1.5rem 4rem }
.admin > header, .loop-warning { grid-column: 1 / -1 }
.admin > header { display: flex; flex-wrap: wrap; gap: 0.75rem; align-items: center; justify-content: space-between }

nav { display: grid }
nav h2 { margin: 0.9rem 0.6rem 0.2rem; font: 600 0.8rem var(--font-sans); color: var(--muted-foreground) }
nav h2:first-child { margin-top: 0 }
nav a { display: flex; gap: 0.5rem; align-items: baseline; justify-content: space-between; padding: 0.25rem 0.6rem; border-radius: var(--radius); color: inherit; text-decoration: none }
nav a:hover { background: var(--route-tint) }
nav a[aria-current] { background: var(--primary); color: var(--primary-foreground) }
nav small { color: inherit; opacity: 0.8 }

article.panel { gap: 1rem; padding: 1.25rem }
article h2 { font-size: 1.45rem }

@media (width < 48rem) {
  .admin { grid-template-columns: minmax(0, 1fr); padding: 1rem 1rem 3rem }
  nav { display: flex; flex-wrap: wrap }
  nav h2 { flex: 1 1 100% }
}
