.heading { display: flex; align-items: center; justify-content: space-between; gap: 12px }
ol { margin: 8px 0 0; padding: 0; list-style: none }
li { display: grid; margin: 0; padding: 10px 0; border-top: 1px solid var(--border) }
b { color: var(--gold); letter-spacing: 0.03em }
