.tiller { display: flex; align-items: center; gap: 16px; padding-block: 8px }
.track { flex: 1; min-width: 0 }
.track p { display: flex; justify-content: center; gap: 12px; color: var(--muted-foreground) }
.track p span { width: 9.5em; white-space: nowrap }
#tilt { color: var(--foreground) }
.gold { color: var(--gold) }

/* The margins are half of the slider's thumb, so that the marks line up with it. */
.marks { position: relative; height: 20px; margin: 0 13px }
.marks span { position: absolute; translate: -50% 0 }
.gold-mark { top: 3px; width: 13px; height: 13px; background: var(--gold); rotate: 45deg }
.needle { width: 3px; height: 24px; border-radius: 2px; background: #fff; box-shadow: 0 0 0 1px var(--card) }

input {
  display: block;
  width: 100%;
  height: 30px;
  margin: 0;
  padding: 0;
  appearance: none;
  background: linear-gradient(90deg, #303a69, #c98f3c, #303a69) center / 100% 8px no-repeat;
  cursor: ew-resize;
  touch-action: none;
}

input::-webkit-slider-thumb { width: 26px; height: 26px; appearance: none; border: 3px solid #fff; border-radius: 50%; background: var(--gold) }
input::-moz-range-thumb { width: 20px; height: 20px; border: 3px solid #fff; border-radius: 50%; background: var(--gold) }

.arc { fill: none; stroke: #f5ebd3; stroke-width: 1.5; opacity: 0.4 }
.diamond { fill: var(--gold); stroke: #0d1226 }
.pointer { stroke: #fff; stroke-width: 3.5; stroke-linecap: round }
.dot { fill: #fff; opacity: 0.75 }
.dot.fouled { fill: #ff4d33; opacity: 1 }

@media (max-width: 600px) {
  .tiller { flex-wrap: wrap; gap: 2px 6px; padding-block: 6px }
  .track { flex-basis: 100%; order: -1 }
  .tiller button { flex: 1 }
  kbd { display: none }
}
