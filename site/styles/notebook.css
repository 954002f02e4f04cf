.notebook header, .entry footer { display: flex; align-items: center; justify-content: space-between; gap: 8px }
.notebook > ol { display: grid; gap: 8px; margin: 8px 0 0; padding: 0; list-style: none }
.score { padding: 3px 12px; border-radius: 20px; background: var(--indigo); color: white; font-size: 0.9rem }
.replay { margin-top: 4px; color: var(--indigo); font-size: 0.875rem; font-weight: 600 }

.blank-page { margin-top: 8px; padding: 16px; border: 2px dashed var(--edge); border-radius: 12px }
.blank-page ol { display: grid; gap: 8px; margin: 10px 0 0; padding-left: 20px }

.entry { margin: 0; padding: 4px 12px 8px; border-radius: 10px; background: var(--rice); box-shadow: 0 0 0 1px var(--edge) }
.entry.current { box-shadow: 0 0 0 2px var(--gold) }
.entry h3 { font-size: 1rem }
.entry footer { margin-top: 4px; color: var(--faint-ink); font-size: 0.8125rem }
.on-its-way { padding: 16px; color: var(--faint-ink); font-style: italic; text-align: center }
.refutes { color: var(--red); font-size: 0.8125rem }
.fit { color: var(--red) }
.fit.agrees { color: var(--green) }
.fit.so-far { color: var(--indigo) }

.hint { display: flex; flex-wrap: wrap; align-items: center; justify-content: space-between; margin: 0; padding: 4px 12px; border-radius: 10px; background: #fdf0c8; box-shadow: 0 0 0 1px var(--edge) }
.hint p { display: flex; align-items: center; gap: 6px; min-height: 32px; font-weight: 600 }
.hint .strip { flex-basis: 100% }

.strip { display: grid; grid-template-columns: 38px 1fr; align-items: center; max-width: 30rem; padding: 2px 0 }
.strip > span { color: var(--faint-ink); font-size: 0.75rem }
.strip > div { display: grid; grid-template-columns: repeat(8, minmax(0, 1fr)); gap: 3px }

.meals { padding-top: 4px; border-top: 1px dashed var(--edge) }
.meals > span { display: grid; place-items: center; min-height: 36px; border-radius: 7px }
.meals .face-icon { width: 34px; max-width: 100% }
.meals .plate-icon { opacity: 0.45 }
.later { color: var(--faint-ink); font: 700 1.25rem var(--font-heading) }
.differs { background: #fbdcd3; box-shadow: inset 0 0 0 1.5px var(--red) }
