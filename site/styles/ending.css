.curtain { transform-origin: 0 16px; transition: scale 0.9s ease-in-out }
.curtain.lifted { scale: 1 0.13 }

.diner text { fill: white; font-size: 14px; font-weight: 700; text-anchor: middle }
.head { transition: translate 0.16s }
.head.biting { translate: 0 22px }

.ending { display: flex; flex-wrap: wrap; align-items: center; gap: 8px 14px; min-height: 68px; padding: 8px 14px; outline: none }
.ending > div { flex: 1 1 12rem }
.ending p { color: var(--faint-ink); font-size: 0.875rem }

.stars, .stars span { display: inline-flex; color: #b3a58c }
.stars .earned svg { fill: var(--gold); color: #b57f0c }
.ending .stars svg { width: 32px; height: 32px }
.ending .earned { animation: pop 0.5s 0.3s backwards }
.ending .earned:nth-child(2) { animation-delay: 0.55s }
.ending .earned:nth-child(3) { animation-delay: 0.8s }

@keyframes pop {
  from { scale: 0 }
  70% { scale: 1.35 }
}

@media (prefers-reduced-motion: reduce) {
  .curtain, .head { transition: none }
  .ending .earned { animation: none }
}
