.restaurant {
  /* The width of "Call it back" and the least of "Send the belt". A phone's caption leaves room for it. */
  --belt-button-width: 9.5rem;

  overflow: hidden;
  border-radius: 14px;
  background: var(--rice);
  box-shadow: 0 0 0 1px var(--edge), 0 8px 20px -12px #35231f88;
}

.stage { position: relative; container-type: inline-size; user-select: none }
.stage > svg { display: block; width: 100% }

.line { fill: none; stroke-width: 2.2; stroke-linecap: round; stroke-linejoin: round }
.rim-egg { fill: #8460b8 }
.rim-salmon { fill: #2f86c9 }
.rim-shrimp { fill: #e0527e }
.rim-cucumber { fill: #4aa552 }
.gap { fill: none; stroke: #b3a58c; stroke-width: 2.5; stroke-dasharray: 6 5 }
.slot-number { fill: #b4b9c4; font-size: 18px; font-weight: 700; text-anchor: middle }
.plate-icon { display: block; width: 100%; height: auto }

.unload { position: absolute; top: 75%; width: 9%; height: 17%; min-height: 0; padding: 0; translate: -50% }
.unload:hover { background: #fff4 }

.caption { display: grid; place-items: center; padding: 7px 14px; background: #35231f; color: #fbe7bd; font-size: 0.9rem; text-align: center }

/* The caption has room for its words both before and after a send, however they wrap. */
.caption > span, .caption::before, .caption::after { grid-area: 1 / 1 }
.caption::before { content: attr(data-ready); visibility: hidden }
.caption::after { content: attr(data-moving); visibility: hidden }

.kitchen { position: relative; display: flex; flex-wrap: wrap; align-items: center; gap: 8px; padding: 10px 12px }
.dishes { display: grid; flex: 1 1 30rem; grid-template-columns: repeat(4, 1fr); gap: 6px }
.dish { height: auto; gap: 4px; padding: 6px; background: var(--paper); text-transform: capitalize }
.dish .plate-icon { flex: none; width: 44px }
.dish:hover:enabled { background: #f0e0bd }
.dish:active:enabled { translate: 0 1px }
.send { min-width: var(--belt-button-width); height: 48px }

/* This lies over the caption, so nothing moves for it, and a late or second press hits nothing. */
.call-back { position: absolute; right: 12px; bottom: calc(100% + 4px); width: var(--belt-button-width); height: 44px }
.call-back, .call-back:hover { background: var(--gold); color: var(--ink) }

@media (max-width: 600px) {
  /* The caption keeps its height, so that the dishes don't move under a finger. */
  .caption { min-height: 3.3rem; font-size: 0.8rem }
  .caption:has(+ .kitchen .call-back) > span, .caption::after { padding-right: calc(var(--belt-button-width) + 2px) }
  .dish { flex-direction: column; gap: 0; font-size: 0.75rem }
  .send { flex: 1 }
}
