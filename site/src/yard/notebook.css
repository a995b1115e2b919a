/* Its size doesn't depend on its remarks, which come and go, so the buttons below it stay put. */
.notebook { flex: 1; min-height: 150px; overflow-y: auto; contain: size }
ul { display: grid; gap: 7px; margin: 8px 0 0; padding: 0; list-style: none }
li { display: grid; grid-template-columns: 18px 1fr; gap: 8px; margin: 0; line-height: 1.2 }
li span { color: var(--foreground) }
.about-heat { color: var(--alarm) }
.about-shade, .about-balance { color: var(--muted-foreground) }
.about-glare, .about-calm { color: var(--gold) }

@media (max-width: 1080px) {
  .notebook { min-height: 240px }
}
