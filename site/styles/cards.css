.hand { margin-top: 12px }
.hand header { display: flex; flex-wrap: wrap; align-items: center; gap: 8px; margin-bottom: 10px }
.hand header div { flex: 1 1 11rem }
.hand header p { color: var(--faint-ink); font-size: 0.875rem }
.hand ul { display: grid; grid-template-columns: repeat(3, 1fr); gap: 8px; margin: 0; padding: 0; list-style: none }
.lift { height: 42px; background: var(--indigo); color: white }
.lift:enabled:hover { background: #32529a }

.current-hint .hint { margin-bottom: 10px }

.face-icon { display: block; height: auto }
.rule { display: block; color: var(--faint-ink); font-size: 0.8125rem; font-weight: 400; line-height: 1.25 }

.habit { position: relative; margin: 0; border-radius: 10px; background: var(--rice); box-shadow: 0 0 0 1px var(--edge) }
.habit.seated { box-shadow: 0 0 0 2px var(--indigo) }
.habit.crossed-out { background: none }
.crossed-out .face-icon { filter: grayscale(1); opacity: 0.4 }
.crossed-out :is(strong, .rule) { text-decoration: line-through }

.habit-body {
  display: grid;
  grid-template-columns: 50px 1fr;
  align-items: center;
  gap: 8px;
  width: 100%;
  height: 100%;
  padding: 6px 8px;
  text-align: start;
  white-space: normal;
}

/* This keeps the card's first line clear of the cross-out button. */
.habit-body > span::before { content: ""; float: right; width: 24px; height: 1lh }

.habit-body:disabled { opacity: 1; cursor: default }

.seat-badge { display: inline-block; margin-left: 6px; padding: 1px 6px; border-radius: 8px; background: var(--indigo); color: white; font-size: 0.7rem; white-space: nowrap }

.cross-out {
  position: absolute;
  inset: 0 0 auto auto;
  display: grid;
  place-items: center;
  width: 28px;
  height: 28px;
  min-height: 0;
  padding: 0;
  color: #9a8b73;
}

.cross-out:hover, .cross-out[aria-pressed="true"] { background: none; color: var(--red) }

/* There's room here for a suggested belt on one line, with its button last. */
@media (min-width: 801px) {
  .current-hint .hint { column-gap: 12px }
  .current-hint .hint .strip { flex: 1 1 0 }
  .current-hint button { order: 1 }
}

@media (max-width: 600px) {
  .hand header div { flex-basis: 100% }
  .hand header p { font-size: 0.8rem }
  .lift { flex: 1 }
  .hand ul { grid-template-columns: 1fr 1fr }
  .habit-body { grid-template-columns: 36px 1fr; gap: 5px; padding: 6px 4px }
  .rule { font-size: 0.75rem }
  .seat-badge { margin-left: 3px; padding-inline: 4px; font-size: 0.625rem }
}
