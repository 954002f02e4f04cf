:root {
  --paper: #f6eedd;
  --rice: #fffcf4;
  --edge: #dfd0b2;
  --ink: #2d231d;
  --faint-ink: #6f6151;
  --indigo: #243d74;
  --red: #c23b22;
  --green: #28703c;
  --gold: #f2b632;
  --radius: 10px;
  --font-heading: "Iowan Old Style", "Palatino Linotype", Palatino, Georgia, serif;
}

html, body { background: var(--paper); color: var(--ink) }

/* Otherwise everything shifts when a new entry brings a scroll bar. */
html { overflow-y: scroll }

h1, h2, h3, p { margin: 0 }
h2 { font-family: var(--font-heading); font-size: 1.3rem }
button { touch-action: manipulation }

.page { max-width: 1260px; margin: 0 auto; padding: 0 20px 24px; background: none }

.masthead { display: flex; flex-wrap: wrap; align-items: center; gap: 8px; padding: 8px 0 }
.masthead h1 { color: var(--indigo); font-size: 1.4rem; line-height: 0.95 }
.masthead h1 span { display: block; color: var(--red) }
.masthead button, .sheet-of-paper .row button { background: var(--rice); box-shadow: 0 0 0 1px var(--edge) }
.masthead button:hover, .sheet-of-paper .row button:hover { background: #f0e0bd }

.booking { flex: 1; margin-left: 8px; padding-left: 16px; border-left: 1px solid var(--edge) }
.booking h2 { font-size: 1.15rem }
.booking p { color: var(--faint-ink); font-size: 0.875rem }

main { display: grid; grid-template: auto 1fr / minmax(0, 1fr) 400px; align-items: start; gap: 0 24px }
.notebook { grid-area: 1 / 2 / 3 }

.toasts.above { display: flex; flex-direction: column-reverse }

@media (max-width: 1040px) {
  main { display: block }
  .notebook { margin-top: 20px }
}

@media (max-width: 800px) {
  .masthead h1 { margin-right: auto }
  .booking { flex-basis: 100%; order: 1; margin: 0; padding: 0; border: 0 }
}

@media (max-width: 600px) {
  .page { padding-inline: 8px }
  .masthead h1 { font-size: 1.2rem }
}
