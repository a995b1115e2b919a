.signwriter { grid-column: 1 / -1; outline: none }
.work { display: grid; align-content: start; gap: 6px; min-width: 0 }

/* The brushes stay in reach while a phone scrolls through the signs. */
.tools {
  position: sticky;
  top: 0;
  z-index: 1;
  display: flex;
  flex-wrap: wrap;
  align-items: center;
  gap: 4px 14px;
  padding-block: 4px;
  background: var(--card);
}

.sample { flex: none; width: 17px; height: 22px; overflow: visible; --ground: var(--card) }
#dabs-left { min-width: 5.6em; color: var(--gold); font-size: 18px; font-weight: 700 }
#brush-hint { flex: 1 0 280px; color: var(--muted-foreground); font-style: italic; white-space: nowrap }
#brush-hint.refused { color: var(--alarm); font-style: normal }

.trestles { display: grid; grid-template-columns: repeat(auto-fit, minmax(max(260px, 40%), 1fr)); gap: 8px }
.trestle { padding: 4px; border: 3px solid #86562a; border-radius: 4px; background: var(--ground) }
.line { display: flex; justify-content: center }

.letter {
  position: relative;
  display: block;
  flex: 0 1 44px;
  min-width: 0;
  height: 52px;
  padding: 0;
  border-radius: 5px;
  color: inherit;
  scroll-margin-top: 130px;
  touch-action: manipulation;
}

.letter svg { display: block; width: 100%; height: 44px; overflow: visible }
.letter:hover { background: color-mix(in srgb, currentColor 14%, transparent) }
.letter:focus-visible { outline: 3px solid currentColor; outline-offset: -2px }
.ampersand { margin-inline: 10px }
.keys { color: var(--muted-foreground); font-size: 13px }

@media (hover: none) {
  .keys { display: none }
  .letter:hover { background: none }
}
