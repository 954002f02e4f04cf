.sheet-of-paper { width: min(42rem, 100vw - 16px); max-width: none; background: var(--paper) }
.sheet-of-paper header { display: flex; align-items: center; justify-content: space-between }
.sheet-of-paper > * + * { margin-top: 8px }
.sheet-of-paper p { color: inherit }
.sheet-of-paper > h2 { margin-top: 18px }

.nights { display: grid; grid-template-columns: repeat(auto-fit, minmax(15rem, 1fr)); gap: 8px }

.nights a {
  display: grid;
  grid-template-columns: 2rem 1fr auto;
  align-items: center;
  gap: 8px;
  padding: 8px 12px;
  border-radius: 10px;
  background: var(--rice);
  box-shadow: 0 0 0 1px var(--edge);
  color: inherit;
  text-decoration: none;
}

.nights a:is(:hover, [aria-current]) { box-shadow: 0 0 0 2px var(--indigo) }
.nights small { display: block; color: var(--faint-ink) }
.night-number { color: var(--red); font: 700 1.6rem var(--font-heading); text-align: center }

.examples { display: grid; grid-template-columns: repeat(auto-fit, minmax(15rem, 1fr)); gap: 8px }
.example { padding: 8px 12px; border-radius: 10px; background: var(--rice); box-shadow: 0 0 0 1px var(--edge) }
.example .strip > div { grid-template-columns: repeat(4, 44px) }
