.yard {
  display: grid;
  grid-template-columns: minmax(280px, 1fr) minmax(0, 2.2fr) minmax(290px, 1fr);
  gap: 12px;
}

.workshop, .office { display: flex; flex-direction: column; gap: 12px; min-width: 0 }

.night {
  display: flex;
  flex: 1;
  flex-direction: column;
  justify-content: space-between;
  overflow: clip;
  border: 1px solid var(--border);
  border-radius: 12px;
  background: linear-gradient(#10163a, #232a5c 70%, #4a3560);
}

/* The stage shrinks to leave room for the instruments in a short window. */
.stage {
  position: relative;
  width: min(100%, max(420px, (100dvh - 282px) * 1.072));
  margin: 0 auto;
}

.hooks { position: absolute; inset: 0 }

/* The padding lets the end of the forecast scroll clear of a notice. */
@media (max-width: 1080px) {
  .yard { grid-template-columns: 280px minmax(0, 1fr); padding-bottom: 180px }
  .office { grid-column: 1 / -1 }
}

@media (max-width: 720px) {
  .yard { grid-template-columns: minmax(0, 1fr) }
}
