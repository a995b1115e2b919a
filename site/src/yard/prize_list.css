.prizes { display: grid; margin: 0; padding: 0; list-style: none }
li { display: flex; align-items: center; gap: 5px; margin: 0 }
.ribbon { display: flex; font-size: 20px }
b { flex: 1; font-size: 12px }
small { flex: none; color: var(--muted-foreground); font-size: 12px; font-style: italic }
.held b, .held small { color: var(--gold) }
