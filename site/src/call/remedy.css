small { color: var(--muted-foreground) }

.fixes { display: grid; gap: 0.5rem }
.fix { border: 1px solid var(--border); border-radius: var(--radius); overflow: hidden }
.fix:hover, .fix.is-chosen { border-color: var(--route) }
.fix label { display: flex; gap: 0.6rem; align-items: start; padding: 0.65rem 0.75rem; line-height: 1.3; cursor: pointer }
.fix input { flex: none; margin: 0.1rem 0 0 }
.fix label div > span { display: flex; gap: 0.6rem; align-items: center; margin-top: 0.3rem; font-weight: 400 }
.fix label strong { font-weight: 600 }
.is-chosen label { background: var(--route-tint) }

.preview { display: grid; grid-template-columns: minmax(0, 1fr); gap: 0.55rem; padding: 0.75rem; font-size: 0.93rem }
.preview > button { justify-self: start }
.new-rule { font: italic 1.05rem/1.35 var(--font-heading) }
h3 { font-size: 1em; text-wrap: wrap }
.sample-loops { display: grid; gap: 0.3rem }
.sample-loops ul { margin: 0; padding-inline-start: 1.1rem }
.sample-loops li { margin: 0 }
.moves:empty { display: none }

.moves { margin: 0; padding: 0; list-style: none }
.moves li { display: flex; flex-wrap: wrap; gap: 0.25rem 1rem; align-items: center; margin: 0; padding: 0.5rem 0; border-top: 1px solid var(--border); line-height: 1.3 }
.moves li > div { flex: 1 1 14rem }
.moves strong { display: block; font-weight: 500 }
.change span { display: grid; grid-template-columns: 4.5rem 1fr; align-items: baseline }
del, ins { justify-self: start; background: none; text-decoration: none; font-weight: 500 }
del { color: var(--blame) }
ins { color: var(--good) }

.applied { border-color: var(--good); background: var(--good-tint) }
.applied h2 { display: flex; gap: 0.5rem; align-items: center; color: var(--good) }
