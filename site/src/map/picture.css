/* The padding makes room for the zoom buttons. */
svg[role="group"] { display: block; width: 100%; max-height: 46rem; padding-bottom: 2.5rem }

.legend { display: flex; gap: 0.8rem; margin: 0; padding: 0; list-style: none; font-size: 0.8rem; color: var(--muted-foreground) }
.legend li { display: flex; gap: 0.3rem; align-items: center; margin: 0 }
.legend li::before { content: ""; width: 1.1rem; border-top: 2px solid var(--route) }
.legend .is-possible::before { border-top-style: dashed }
.legend .is-ruled_out::before { border-top: 2px dotted var(--faint) }

.hop, .box { color: var(--route); animation: fade 0.4s }
@keyframes fade { from { opacity: 0 } }

.line { fill: none; stroke: currentColor; stroke-width: 2.5; transition: d 0.35s }
.arrow { fill: currentColor; transition: d 0.35s }
.hop.is-possible .line { stroke-width: 1.6; stroke-dasharray: 6 4; animation: flow 0.9s linear infinite }
.hop.is-ruled_out { color: var(--faint) }
.hop.is-ruled_out .line { stroke-width: 1.8; stroke-dasharray: 2 4 }
.hop.in-loop { color: var(--blame) }
@keyframes flow { to { stroke-dashoffset: -10 } }

.box { font-size: 16px; transition: transform 0.35s }
rect { fill: var(--card); stroke: currentColor; stroke-width: 1.8 }
.is-end rect { fill: var(--route-tint) }
.name { fill: var(--foreground); font-size: 12.5px; font-weight: 600 }
.detail { fill: var(--muted-foreground); font-size: 11px }
.box.is-possible rect { stroke-width: 1.2; stroke-dasharray: 5 3 }
.box.is-ruled_out { color: var(--faint) }
.box.is-ruled_out rect { fill: var(--card); stroke-width: 1.2 }
.box.is-ruled_out .name { fill: var(--muted-foreground); font-weight: 400 }
.box.is-ruled_out.is-end .name { text-decoration: line-through }
.box.is-found { color: var(--good) }
.box.is-found rect { fill: var(--good-tint) }
.box.is-blamed { color: var(--blame) }
.box.is-blamed rect { fill: var(--blame-tint) }
