.lost-letter { width: min(100%, 30rem); fill: none; stroke-linecap: round }

.taken { stroke: var(--route); stroke-width: 2.5; stroke-dasharray: 7 7; animation: travel 1s linear infinite }
.not-taken { stroke: var(--faint); stroke-width: 2; stroke-dasharray: 1 6 }
@keyframes travel { to { stroke-dashoffset: -14 } }

.envelope { fill: var(--card); stroke: var(--faint) }
.stripes { stroke: var(--route); stroke-width: 4; stroke-dasharray: 11 27; stroke-linecap: butt }
.stripes.red { stroke: var(--blame); stroke-dashoffset: 19 }
.flap { stroke: var(--faint); stroke-width: 2; stroke-linejoin: round }

.fork { fill: var(--blame-tint); stroke: var(--blame); stroke-width: 2 }
.question { fill: var(--blame); font: 700 23px var(--font-heading); text-anchor: middle }

.folder { color: var(--muted-foreground) }
.folder rect { fill: var(--card); stroke: var(--faint) }
.folder text { fill: currentColor; font-size: 15px }
.is-found { color: var(--good); font-weight: 600 }
.is-found rect { fill: var(--good-tint); stroke: currentColor; stroke-width: 2 }

@media (width < 56rem) {
  .lost-letter { display: none }
}
