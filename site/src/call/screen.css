.call {
  display: grid;
  grid-template-columns: minmax(0, 1fr) minmax(0, 1.2fr) minmax(0, 1fr);
  gap: 1.25rem;
  align-content: start;
  align-items: start;
  width: min(100%, 96rem);
  margin-inline: auto;
  padding: 1.5rem 1.5rem 4rem;
}

.caller { grid-column: 1 / -1; display: flex; flex-wrap: wrap; gap: 0.5rem 1rem; align-items: center }
.caller > div { flex: 1 1 14rem }
.caller :global(.avatar) { width: 3.25rem; height: 3.25rem; font-size: 1.1rem }
.caller h1 { display: flex; flex-wrap: wrap; gap: 0 0.75rem; align-items: baseline; font-size: 1.6rem }
.caller small { font: 0.9rem var(--font-sans); letter-spacing: 0; color: var(--muted-foreground) }
.caller p { font: italic 1.1rem/1.4 var(--font-heading) }

.conversation { display: grid; grid-template-columns: minmax(0, 1fr); gap: 1rem }
.evidence { grid-area: 2 / 2 / auto / -1; display: grid; grid-template-columns: subgrid; gap: 1.25rem; align-items: start }

/* The fixes take the last column, and the rules move under the map. */
.remedy { grid-area: 2 / 3 }
.is-concluded .evidence { grid-column: 2 }

@media (width < 72rem) {
  .call { grid-template-columns: repeat(2, minmax(0, 1fr)); grid-template-rows: auto auto 1fr }
  .evidence { grid-row: 2 / span 2 }
  .remedy { grid-area: 3 / 1 }
}

@media (width < 48rem) {
  .call { grid-template-columns: minmax(0, 1fr); grid-template-rows: none; padding: 1rem 1rem 3rem }
  .evidence, .is-concluded .evidence, .remedy { grid-area: auto }
  .caller { align-items: start }
}
