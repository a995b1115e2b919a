.signwriter {
  display: grid;
  grid-column: 1 / -1;
  grid-template-columns: minmax(0, 1fr) 320px;
  gap: 12px 24px;
  outline: none;
}

.work { display: grid; align-content: start; gap: 6px; min-width: 0 }

/* The brushes stay in reach while a phone scrolls through the signs. */
.tools {
  position: sticky;
  top: 0;
  z-index: 1;
  display: flex;
  flex-wrap: wrap;
  align-items: center;
  gap: 4px 14px;
  padding-block: 4px;
  background: var(--card);
}

.sample { flex: none; width: 17px; height: 22px; overflow: visible; --ground: var(--card) }
#dabs-left { min-width: 5.6em; color: var(--gold); font-size: 18px; font-weight: 700 }
#brush-hint { flex: 1 1 280px; color: var(--muted-foreground); font-size: 14px; font-style: italic }
#brush-hint.refused { color: var(--alarm); font-style: normal }

.trestles { display: grid; grid-template-columns: repeat(auto-fit, minmax(max(260px, 40%), 1fr)); gap: 8px }
.trestle { padding: 4px; border: 3px solid #86562a; border-radius: 4px; background: var(--ground) }
.line { display: flex; justify-content: center; gap: 1px }
.line + .line { margin-top: 3px }

.letter {
  position: relative;
  display: block;
  flex: 0 1 44px;
  min-width: 0;
  height: 58px;
  padding: 0 0 14px;
  border-radius: 5px;
  color: inherit;
  scroll-margin-top: 130px;
  touch-action: manipulation;
}

.letter svg { display: block; width: 100%; height: 44px; overflow: visible }
.letter:hover { background: color-mix(in srgb, currentColor 14%, transparent) }
.letter:focus-visible { outline: 3px solid currentColor; outline-offset: -2px }

.doomed { box-shadow: inset 0 0 0 1.5px color-mix(in srgb, currentColor 55%, transparent) }

.doom {
  position: absolute;
  inset: auto 0 0;
  border-radius: 0 0 5px 5px;
  background: #8f2f0e;
  color: #fff3e0;
  font-size: 12px;
  line-height: 14px;
  text-align: center;
  white-space: nowrap;
}

.ampersand { margin-inline: 10px }
.keys { color: var(--muted-foreground); font-size: 13px }

@media (max-width: 720px) {
  .signwriter { grid-template-columns: minmax(0, 1fr) }
}

@media (hover: none) {
  .keys { display: none }
  .letter:hover { background: none }
}
