.call {
  display: grid;
  grid-template-columns: minmax(0, 1fr) minmax(0, 1.2fr) minmax(0, 1fr);
  gap: 1.25rem;
  align-content: start;
  align-items: start;
  width: min(100%, 96rem);
  margin-inline: auto;
  padding: 1.5rem 1.5rem 4rem;
}

.caller { grid-column: 1 / -1; display: flex; flex-wrap: wrap; gap: 0.5rem 1rem; align-items: center }
.caller > div { flex: 1 1 14rem }
.caller :global(.avatar) { width: 3.25rem; height: 3.25rem; font-size: 1.1rem }
.caller h1 { display: flex; flex-wrap: wrap; gap: 0 0.75rem; align-items: baseline; font-size: 1.6rem }
.caller small { font: 0.9rem var(--font-sans); letter-spacing: 0; color: var(--muted-foreground) }
.caller p { font: italic 1.1rem/1.4 var(--font-heading) }

.route { grid-area: 2 / 2 }
.remedy { grid-area: 2 / 3 }
.conversation { display: grid; grid-template-columns: minmax(0, 1fr); gap: 1rem }

@media (width < 56rem) {
  .call { grid-template-columns: minmax(0, 1fr); padding: 1rem 1rem 3rem }
}
