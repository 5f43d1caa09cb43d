@import "stet/look";

/* The colors are an airmail envelope's: blue and red on warm paper. */
@palette { color: #1f4fa3; gray: warm }

:root {
  --font-size: 15px;
  --font-heading: "Iowan Old Style", "Palatino Linotype", Palatino, Charter, Georgia, serif;
  --radius: 10px;
  --paper: light-dark(#f8f4ec, #17150f);
  --route: light-dark(#1f4fa3, #8fb4f7);
  --route-tint: light-dark(#e9f0fb, #1b2740);
  --blame: light-dark(#b9322a, #ff958a);
  --blame-tint: light-dark(#fcebe8, #3a1d1a);
  --good: light-dark(#1c6e46, #7fd6a6);
  --good-tint: light-dark(#e5f4ea, #16301f);
  --faint: light-dark(#a9a294, #6b665c);
  --lift: 0 6px 20px -8px rgb(60 40 10 / 0.3);
}

body { background: var(--paper) }
h1, h2, h3, p { margin-block: 0 }
main h2 { font-family: var(--font-heading) }

.shell > header::before {
  content: "";
  position: absolute;
  inset: 0 0 auto;
  height: 5px;
  background: repeating-linear-gradient(120deg, #c73a30 0 18px, #fff 0 30px, #1f4fa3 0 48px, #fff 0 60px);
}
.brand { font-family: var(--font-heading) }

/* The card that says what to do now. Its heading takes the focus, but isn't a control. */
.step {
  display: grid;
  grid-template-columns: minmax(0, 1fr);
  gap: 0.85rem;
  padding: 1.25rem;
  border: 1px solid var(--border);
  border-radius: var(--radius);
  background: var(--card);
  box-shadow: var(--lift);
  overflow-wrap: anywhere;
  animation: arrive 0.3s;
}
.step > h2 { font-size: 1.45rem; line-height: 1.2; outline: none; scroll-margin-block: 6rem 16rem }

.panel { display: grid; grid-template-columns: minmax(0, 1fr); gap: 0.75rem; padding: 1rem; border: 1px solid var(--border); border-radius: var(--radius); background: var(--card) }
.panel > header { display: flex; flex-wrap: wrap; gap: 0.25rem 1rem; align-items: baseline; justify-content: space-between }
.panel h2 { font-size: 1.2rem }

@keyframes arrive { from { opacity: 0; translate: 0 6px } }

@media (prefers-reduced-motion: reduce) {
  *, ::before { animation: none !important; transition: none !important }
}
