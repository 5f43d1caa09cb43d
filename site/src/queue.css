.queue { display: grid; gap: 2.25rem; width: min(100%, 76rem); margin-inline: auto; padding: 2rem 1.5rem 4rem }

.hero { display: grid; grid-template-columns: 1fr 30rem; gap: 1rem 3rem; align-items: center }
.hero h1 { font-size: clamp(2.4rem, 6vw, 4.2rem); line-height: 1.05; letter-spacing: -0.02em }
.hero p { max-width: 36rem; margin-top: 1rem; font-size: 1.15rem; color: var(--muted-foreground) }

.hero .button { margin-top: 1.25rem }
.hero .all-clear { color: var(--good) }

section > header { display: flex; flex-wrap: wrap; gap: 0.25rem 1rem; align-items: baseline; margin-bottom: 0.75rem }
section h2 { font-size: 1.4rem }
ul { margin: 0; padding: 0; list-style: none }

.tickets { display: grid; grid-template-columns: repeat(auto-fill, minmax(min(100%, 16.5rem), 1fr)); gap: 1rem }

.ticket {
  position: relative;
  display: grid;
  grid-template-rows: auto 1fr auto;
  gap: 0.6rem;
  margin: 0;
  padding: 1.1rem;
  border: 1px solid var(--border);
  border-radius: var(--radius);
  background: var(--card);
  transition: translate 0.15s, box-shadow 0.15s;
}
.ticket:hover, .ticket:focus-within { translate: 0 -2px; box-shadow: var(--lift) }
.ticket h3 { font-size: 1.15rem }
.ticket h3 a { color: inherit; text-decoration: none }
.ticket h3 a::after { content: ""; position: absolute; inset: 0 }
.ticket p { color: var(--muted-foreground) }
.ticket footer { display: flex; gap: 0.6rem; align-items: center; margin-top: 0.4rem; line-height: 1.25 }
.ticket footer div { flex: 1 }
.ticket small { display: block; color: var(--muted-foreground) }

.people { display: flex; flex-wrap: wrap; gap: 0.5rem }
.people li { margin: 0 }
.people a {
  display: flex;
  gap: 0.5rem;
  align-items: center;
  padding: 0.3rem 0.9rem 0.3rem 0.3rem;
  border: 1px solid var(--border);
  border-radius: 2rem;
  background: var(--card);
  color: inherit;
  text-decoration: none;
}
.people a:hover { border-color: var(--primary) }

@media (width < 56rem) {
  .queue { padding: 1.5rem 1rem 3rem }
  .hero { grid-template-columns: 1fr }
}
