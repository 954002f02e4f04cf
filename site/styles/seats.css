/* The seats lie over the curtain, so they're sized by the stage's width. */
.seats {
  position: absolute;
  inset: 9% 12.5% 49%;
  display: flex;
  justify-content: space-around;
  margin: 0;
  padding: 0;
  outline: none;
  list-style: none;
}

.seat { position: relative; flex: 0 1 16cqw; min-width: 0; margin: 0 0.8cqw }

.pinned {
  display: flex;
  flex-direction: column;
  align-items: center;
  justify-content: start;
  gap: 0;
  width: 100%;
  height: 100%;
  padding: 0.6cqw 0.4cqw;
  border: 2px dashed #8fa9d6;
  border-radius: 1.2cqw;
  background: #14244a88;
  color: #c9d7f2;
  line-height: 1.15;
  text-align: center;
  white-space: normal;
}

.filled .pinned { border: 2px solid var(--rice); background: var(--rice); color: var(--ink) }
.pinned[aria-pressed="true"] { border: 2px solid var(--gold); box-shadow: 0 0 0 2px var(--gold), 0 0 18px #f2b63288 }
.pinned .face-icon { flex: none; width: 7.4cqw }
.pinned strong { font-size: max(1.8cqw, 10px) }
.pinned .rule { font-size: 1.45cqw; line-height: 1.15 }
.seat-number { font-size: max(1.4cqw, 9px); font-weight: 700; text-transform: uppercase }
.unknown { margin: auto; font: 700 8cqw var(--font-heading) }

.unseat {
  position: absolute;
  inset: -9px -7px auto auto;
  display: grid;
  place-items: center;
  width: 24px;
  height: 24px;
  min-height: 0;
  padding: 0;
  border-radius: 50%;
  background: var(--red);
  color: white;
}

.seat.target { scale: 1.07 }

.carried {
  position: fixed;
  z-index: 10;
  width: 72px;
  padding: 6px;
  border-radius: 12px;
  background: var(--rice);
  box-shadow: 0 8px 20px #0006;
  translate: -50% -60%;
  rotate: -6deg;
  pointer-events: none;
}

@container (max-width: 640px) {
  .pinned { justify-content: center }
  .pinned .rule { display: none }
  .pinned .face-icon { width: 10cqw }
  .unseat { inset: auto calc(50% - 12px) -22px auto }
}
