.notes { display: grid; margin: 0; padding: 0; list-style: none }

/* A thread runs down the notes, with a bead for each. */
li {
  position: relative;
  display: flex;
  gap: 0.5rem;
  align-items: center;
  margin: 0 0 0 0.45rem;
  padding: 0.3rem 0 0.3rem 1.1rem;
  border-left: 2px solid var(--border);
  line-height: 1.3;
  animation: arrive 0.25s;
}
li::before { content: ""; position: absolute; left: -6px; width: 10px; height: 10px; border-radius: 50%; background: var(--route) }
li div { flex: 1; min-width: 0; overflow-wrap: anywhere }
small { display: block; color: var(--muted-foreground) }
strong { font-weight: 600 }
.found::before { background: var(--good) }
.empty-handed::before { background: var(--muted-foreground) }
