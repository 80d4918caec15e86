@import "stet/look";

@palette { color: #1f5f8b; gray: warm; buttons: ink }

:root {
  --font-heading: "Iowan Old Style", "Palatino Linotype", Charter, Georgia, serif;
  --radius: 0.6rem;

  /* Each of these means the same customers wherever it's used. */
  --unaffected: light-dark(#d8d3ca, #46423d);
  --can-update: light-dark(#2b86c0, #58aee6);
  --stuck: light-dark(#d8432b, #ff7c62);
  --can-update-text: light-dark(#17628f, #86c6f2);
  --stuck-text: light-dark(#b12d17, #ff9d89);

  --paper: light-dark(#f7f4ee, #181715);
  --panel: light-dark(#fff, #242220);
  --background: var(--panel);
  --well: light-dark(#ede9e0, #1e1c1a);
}

html, body { background: var(--paper) }
html { scroll-padding-top: 4rem }
h1, h2 { font-family: var(--font-heading) }
h1, h2, h3, p, dl, dd, figure { margin: 0 }

.panel {
  min-width: 0;
  padding: 1rem 1.25rem;
  border: 1px solid var(--border);
  border-radius: var(--radius);
  background: var(--panel);
}

.panel > header { display: flex; flex-wrap: wrap; align-items: start; justify-content: space-between; gap: 0.5rem 1rem; margin-bottom: 0.75rem }
.panel hgroup { flex: 1 1 20rem }
.panel h2 { font-size: 1.15rem }
.panel hgroup p { max-width: 52rem; color: var(--muted-foreground); font-size: 0.875rem }

.panel :is(th, td):first-child { padding-inline-start: 0.6rem }
.panel :is(th, td):last-child { padding-inline-end: 0.6rem }

.can-update { color: var(--can-update-text) }
.stuck { color: var(--stuck-text) }

/* In the grid of customers, a version's row is hatched where the phones are too old to run it. */
td:has(.beyond) {
  background-image: repeating-linear-gradient(-45deg, transparent 0 5px, var(--well) 5px 7px);
}
