.finish { width: min(760px, 100vw - 24px); max-width: none }
.sheet { display: grid; gap: 14px; text-align: center }
h2 { font-size: clamp(26px, 6vmin, 38px) }

#nameboard {
  padding: 1em 0.8em;
  border: 7px solid #86562a;
  border-radius: 18px;
  outline: 2px solid #d8a93c;
  outline-offset: -16px;
  background: radial-gradient(#1a6549, #0c3526);
  color: #f3c443;
  font-size: clamp(19px, min(4.6vw, 5vh), 38px);
}

/* These are pinned over the board's lower edge. */
#rosettes { z-index: 1; display: flex; flex-wrap: wrap; justify-content: center; gap: 4px 10px; margin: -28px 0 0; padding: 0; list-style: none }

#rosettes li {
  display: flex;
  align-items: center;
  gap: 6px;
  min-height: 26px;
  margin: 0;
  padding: 0 10px;
  border-radius: 4px;
  background: #f6e3b6;
  color: #4d0f0a;
  font-size: 14px;
  line-height: 1.1;
}

#rosettes small { flex: none; color: inherit; font-style: italic }
.ribbon { display: flex; margin: -6px 0 -12px -18px; font-size: 44px; rotate: -8deg }

.results { display: grid; grid-template-columns: 1fr 1fr; gap: 12px }
.results section { padding: 10px; border-radius: 10px; background: var(--background) }
#your-result h3 { color: var(--gold) }
#rival-result h3, #rival-name { color: var(--rival) }
.time { font-size: clamp(20px, 5vw, 30px); font-weight: 700 }
.damage, .aside { color: var(--muted-foreground) }
#nameboard :global(.lettering) { filter: drop-shadow(2px 2px 0 #04170f) }

/* The focus starts here, and would scroll a short window past the name if these weren't in view. */
.choices {
  position: sticky;
  bottom: 0;
  z-index: 2;
  display: flex;
  flex-wrap: wrap;
  justify-content: center;
  gap: 8px;
  background: var(--popover);
  box-shadow: 0 16px 0 22px var(--popover);
}
