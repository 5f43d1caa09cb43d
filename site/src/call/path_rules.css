h3 { font-size: 0.85rem; font-weight: 600; color: var(--muted-foreground) }
.forwarding { display: flex; gap: 0.5rem; padding-inline: 0.6rem; font-size: 0.93rem }
.forwarding :global(svg) { flex: none; margin-top: 0.2rem; color: var(--route) }

ol { display: grid; gap: 0.4rem; margin: 0; padding: 0; list-style: none }
ol:empty { display: none }

.path-rule {
  display: grid;
  grid-template-columns: auto minmax(0, 1fr) auto;
  gap: 0.15rem 0.55rem;
  align-items: center;
  margin: 0;
  padding: 0.55rem 0.65rem;
  border: 1px solid var(--border);
  border-radius: var(--radius);
  line-height: 1.3;
  overflow-wrap: anywhere;
  transition: background 0.3s, border-color 0.3s;
}
.path-rule strong { font-weight: 600 }
.path-rule p { grid-column: 2 / -1; font-size: 0.93rem }
.position { color: var(--muted-foreground); font-variant-numeric: tabular-nums }

.is-misses, .is-hidden, .is-off, .is-wont_run, .is-preempted, .is-no_effect { color: var(--muted-foreground) }
.is-hidden, .is-preempted { background: repeating-linear-gradient(135deg, transparent 0 7px, var(--paper) 0 14px) }
.is-asked { border-color: var(--route); background: var(--route-tint) }
.is-blamed { border-color: var(--blame); background: var(--blame-tint) }
