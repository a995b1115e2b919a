.cards { display: grid; grid-template-rows: 1fr auto; gap: 12px; min-width: 0 }
.ship-card { display: grid; gap: 6px 12px; overflow: clip }
.yours { grid-template-rows: auto minmax(220px, 1fr) auto auto; --street: var(--gold) }
.rival { grid-template-columns: 42% 1fr; grid-template-rows: auto auto 1fr; min-height: 190px; --street: var(--rival) }
.rival svg { grid-area: 1 / 1 / 4 }
svg { width: 100%; height: 100%; overflow: visible; contain: size }

h2 { display: flex; align-items: center; gap: 8px; color: var(--street); font-size: 18px; white-space: nowrap }
.lead { padding: 1px 8px; border-radius: 10px; background: var(--street); color: var(--background); font-size: 13px }

dl { display: flex }
dl div { flex: 1 }
dd { font-size: 20px; font-weight: 700; line-height: 1.1; white-space: nowrap }
.yours dl, .yours .reads { text-align: center }
.rival dd { font-size: 16px }

.reads { min-height: 3.75em; line-height: 1.25; letter-spacing: 0.03em }
.rival .reads { color: var(--muted-foreground); font-size: 12px }
