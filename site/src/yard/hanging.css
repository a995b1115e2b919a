.street { display: flex; flex-direction: column; gap: 2px; padding-inline: 8px; min-width: 0 }
.street h2, .key { padding-inline: 6px }
.key { color: var(--muted-foreground); font-size: 13px; font-style: italic }

.pile {
  display: grid;
  flex: 1;
  grid-template-columns: 1fr 1fr;
  grid-auto-rows: minmax(max-content, 1fr);
  gap: 2px;
  overflow: auto;
  contain: size;
}

.donated {
  position: relative;
  display: grid;
  grid-template-columns: 100%;
  align-content: center;
  gap: 3px;
  padding: 4px 2px;
  border-radius: 8px;
  cursor: grab;
  user-select: none;
}

.donated:hover { background: var(--muted) }
.donated[aria-pressed="true"] { background: var(--accent); box-shadow: inset 0 0 0 2px var(--gold) }
.picture { transition: rotate 0.15s, opacity 0.15s }
.donated:hover .picture { rotate: -2deg }
.aloft .picture { opacity: 0.36 }

.facts { display: grid; color: var(--muted-foreground); font-size: 13px; line-height: 1.2; text-align: center }
.facts b { color: var(--foreground) }

.stamp {
  position: absolute;
  top: 5px;
  right: 3px;
  padding: 1px 7px;
  border-radius: 3px;
  background: var(--foreground);
  color: var(--background);
  font-size: 11px;
  font-weight: 700;
  letter-spacing: 0.08em;
  text-transform: uppercase;
  rotate: 5deg;
}

.between-hooks {
  position: absolute;
  inset: 0;
  outline: none;
  user-select: none;
  -webkit-tap-highlight-color: transparent;
}

.hook {
  position: absolute;
  display: grid;
  place-content: center;
  min-height: 0;
  border: 2px dashed transparent;
  border-radius: 8px;
  background: none;
  color: var(--foreground);
  font-style: italic;
  cursor: grab;
  user-select: none;
}

.hook.open { border-color: #f5ebd380; cursor: pointer }
.hook:hover { border-color: var(--gold) }
.hook.chosen { border: 2px solid var(--gold); background: #f0c35230 }

.prompt {
  position: relative;
  z-index: 1;
  display: flex;
  align-items: center;
  justify-content: center;
  gap: 10px;
  height: 42px;
  padding: 0 10px;
  outline: none;
  line-height: 1.15;
}

.prompt p { font-style: italic }
.prompt button { flex: none }

.carried {
  position: fixed;
  z-index: 10;
  width: 210px;
  translate: -50% -50%;
  rotate: -4deg;
  filter: drop-shadow(0 8px 10px #000a);
  pointer-events: none;
}

@media (max-height: 770px) {
  .picture { width: 74%; margin: 0 auto }
}

/* On a phone, the pile is a shelf that slides sideways above the sail. */
@media (max-width: 720px) {
  .pile { grid-template-columns: repeat(12, 128px); contain: none }
}
