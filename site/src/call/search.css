ul { display: grid; margin: 0; padding: 0; list-style: none }
li { margin: 0; line-height: 1.3 }
small { color: var(--muted-foreground) }

.folders { gap: 0.5rem }
.folders li { display: flex; flex-wrap: wrap; gap: 0.4rem; align-items: center; padding: 0.7rem; border-radius: var(--radius); background: var(--route-tint) }
.folders li > :global(svg) { margin-inline: 0.2rem; color: var(--route) }
.folders div { flex: 1 1 9rem }
.answers { display: flex; gap: 0.4rem; margin-left: auto }
.folders small { display: block }
.folders button { background: var(--card); box-shadow: 0 0 0 1px var(--border) }
.folders button:hover { box-shadow: 0 0 0 1px var(--route) }

.folder { width: min(36rem, 100vw - 2rem) }
.folder h2 { display: flex; gap: 0.5rem; align-items: center; margin-bottom: 0.4rem; outline: none }
.wanted { margin-top: 0.5rem; font-weight: 600 }
.mail { margin-block: 1rem; border-top: 1px solid var(--border) }
.mail li { display: grid; grid-template-columns: 1fr auto; gap: 0.1rem 1rem; padding: 0.6rem 0.2rem; border-bottom: 1px solid var(--border) }
.mail small { justify-self: end; display: flex; gap: 0.2rem; align-items: center }
footer { display: flex; gap: 0.5rem; justify-content: end }
