.instruments { display: grid; gap: 6px; padding-block: 8px }
.beam { display: flex; flex-wrap: wrap; align-items: center; gap: 0 12px }
.beam input { flex: 1; width: auto; min-width: 150px; accent-color: var(--gold) }
.beam output { width: 8.2em; white-space: nowrap }
dl { display: flex; justify-content: space-between; gap: 8px }
dl div { flex: 1 }
dd { color: var(--gold); font-size: clamp(16px, 4vw, 21px); font-weight: 700; line-height: 1.1; white-space: nowrap }

/* It keeps room for two lines, so that nothing jumps as the name gets shorter. */
.name { min-height: 2.6em; font-size: 13px; line-height: 1.3; letter-spacing: 0.03em }
