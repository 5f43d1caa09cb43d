.stamp {
  justify-self: start;
  padding: 0.1rem 0.6rem;
  border: 3px double currentColor;
  border-radius: 5px;
  color: var(--blame);
  font: 700 0.85rem/1.5 ui-monospace, monospace;
  letter-spacing: 0.14em;
  text-transform: uppercase;
  rotate: -3deg;
  animation: stamp 0.35s cubic-bezier(0.5, 0, 0.8, 0.4);
}
.stamp.is-fine { color: var(--good) }
@keyframes stamp { from { opacity: 0; scale: 2.2; rotate: -14deg } }

.explanation { display: grid; gap: 0.85rem }
.headline { font: 700 1.25rem/1.2 var(--font-heading) }

small { display: block; color: var(--muted-foreground) }
ul { margin: 0; padding: 0; list-style: none }
li { margin: 0 }

.culprit, .loop { display: grid; gap: 0.15rem; padding: 0.7rem 0.9rem; border-radius: var(--radius) }
.culprit { background: var(--blame-tint) }
.culprit small { color: var(--blame); font-weight: 600 }

.loop { gap: 0.5rem; border: 1px dashed var(--blame) }
.loop strong { display: flex; gap: 0.4rem; align-items: center; color: var(--blame) }
.loop ul { display: flex; flex-wrap: wrap; gap: 0.35rem }
.loop li { padding: 0.1rem 0.6rem; border-radius: 1rem; background: var(--blame-tint); font-weight: 600 }
.loop p { color: var(--muted-foreground) }

.endings li { display: flex; gap: 0.4rem; align-items: center; font-weight: 600 }
.caveat, .endings p { font-size: 0.9rem; color: var(--muted-foreground) }
.culprit a, .copy { justify-self: start; font-size: 0.9rem }
