.forecast-panel { display: grid; align-content: start; gap: 8px; min-width: 0 }
h3 { color: var(--gold); font-size: 18px }
.small-print { color: var(--muted-foreground); font-size: 13px; font-style: italic; line-height: 1.2 }

/* It keeps its room while it's being worked out, so that nothing moves under the next press. */
#forecast { display: grid; grid-template-rows: 1fr; gap: 6px; min-height: 240px }
.waiting { place-self: center; color: var(--muted-foreground); font-style: italic }

#forecast-name {
  align-content: center;
  padding: 6px 8px;
  border: 3px solid #86562a;
  border-radius: 8px;
  background: #12503a;
  color: #f3c443;
  font-weight: 700;
  letter-spacing: 0.03em;
  line-height: 1.25;
  text-align: center;
}

#forecast-prizes b { color: var(--gold) }
#forecast-prizes, #forecast-time, dl, .key { text-align: center }
#forecast-time b { color: var(--gold); font-size: 20px }
dl { display: flex; justify-content: space-evenly; gap: 8px }
dd { font-size: 16px; font-weight: 700; white-space: nowrap }
