small { color: var(--muted-foreground) }

.fixes { display: grid; gap: 0.5rem }
.fixes label {
  display: grid;
  grid-template-columns: auto 1fr;
  gap: 0.35rem 0.6rem;
  align-items: start;
  padding: 0.7rem 0.8rem;
  border: 1px solid var(--border);
  border-radius: var(--radius);
  line-height: 1.3;
  cursor: pointer;
}
.fixes label:hover { border-color: var(--route) }
.fixes label:has(:checked) { border-color: var(--route); background: var(--route-tint) }
.fixes label > span { grid-column: 2; display: flex; gap: 0.6rem; align-items: center; font-weight: 400 }
.fixes strong { font-weight: 600 }

.preview { display: grid; grid-template-columns: minmax(0, 1fr); gap: 0.7rem }
.preview > button { justify-self: start }
.new-rule { font: italic 1.1rem/1.35 var(--font-heading) }
h3 { margin-top: 0.3rem; font-size: 0.95rem }

.moves { margin: 0; padding: 0; list-style: none }
.moves li { display: flex; flex-wrap: wrap; gap: 0.25rem 1rem; align-items: center; margin: 0; padding: 0.5rem 0; border-top: 1px solid var(--border); line-height: 1.3 }
.moves li > div { flex: 1 1 14rem }
.moves strong { display: block; font-weight: 500 }
.change span { display: grid; grid-template-columns: 4.5rem 1fr; align-items: baseline }
del, ins { justify-self: start; background: none; text-decoration: none; font-weight: 500 }
del { color: var(--blame) }
ins { color: var(--good) }

.applied { border-color: var(--good); background: var(--good-tint) }
.applied h2 { display: flex; gap: 0.5rem; align-items: center; color: var(--good) }
