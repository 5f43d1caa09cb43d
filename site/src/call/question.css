.why { display: flex; gap: 0.5rem; color: var(--muted-foreground) }
.why :global(svg) { flex: none; margin-top: 0.2rem; color: var(--route); rotate: 180deg }

.reply {
  display: grid;
  gap: 0.75rem;
  justify-items: start;
  margin: 0;
  padding: 0.9rem 1rem 1rem;
  border: 0;
  border-radius: 1rem 1rem 1rem 0.2rem;
  background: var(--route-tint);
  color: var(--foreground);
}
.reply span { font: italic 1.1rem/1.35 var(--font-heading) }
.reply small { display: block; color: var(--muted-foreground) }

h3 { margin-bottom: -0.3rem; font: 500 0.85rem var(--font-sans); color: var(--muted-foreground) }
.choices, .subject { display: flex; flex-flow: row wrap; gap: 0.4rem; align-items: center }
.addresses, .offer { display: grid; grid-template-columns: minmax(0, 1fr); gap: 0.85rem }
.offer { padding: 0.75rem 1.25rem; border: 1px dashed var(--border); border-radius: var(--radius) }
.offer header { display: flex; flex-wrap: wrap; gap: 0.4rem 0.75rem; align-items: center; justify-content: space-between }
.sender { display: grid; gap: 0.5rem; max-width: none }
.subject input { flex: 1 1 100% }
.others small, footer small { color: var(--muted-foreground) }
footer { display: flex; gap: 0.75rem; align-items: center; padding-top: 0.85rem; border-top: 1px dashed var(--border) }
