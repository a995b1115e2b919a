.race { display: grid; grid-template-columns: minmax(0, 2.3fr) minmax(300px, 1fr); gap: 12px }

/* All of it fits under the header, in a window that's 640 high or more. The chart gives way. */
.bridge {
  display: grid;
  grid-template: minmax(250px, 1fr) auto / minmax(0, 1fr);
  gap: 12px;
  max-height: calc(max(100dvh, 640px) - var(--header-height) - 4px);
}

.space {
  display: flex;
  grid-area: 1 / 1;
  flex-direction: column;
  overflow: clip;
  border: 1px solid var(--border);
  border-radius: 12px;
  background: #171f4d;
}

/* Its height is fixed, so that nothing that appears in it can move the tiller. */
.coaching {
  z-index: 1;
  display: flex;
  flex: none;
  align-items: center;
  justify-content: center;
  gap: clamp(6px, 1.5vw, 16px);
  height: 42px;
  padding: 0 6px;
  background: #0d1226c0;
}

.coaching.urgent { background: #a52f22 }
.coaching button { flex: none; height: 34px; min-height: 0; padding-inline: 8px }
#advice { font-size: clamp(15px, 1.5vw, 18px); font-style: italic; line-height: 1.1; text-align: center }

/* The briefing or the pause. It's on the night side, so that the ships can be seen at the start. */
.placard {
  z-index: 1;
  display: grid;
  grid-area: 1 / 1;
  place-self: end;
  gap: 10px;
  width: 310px;
  margin: 16px;
  padding: 16px;
  box-shadow: 0 10px 30px #0008;
}

.placard h2 { color: var(--gold); font-size: 24px; text-align: center }
.placard ul { display: grid; gap: 6px; margin: 0; padding-left: 18px; font-size: 16px; line-height: 1.25 }
.placard li { margin: 0 }
.placard b { color: var(--gold); white-space: nowrap }
.ways-out { display: grid; gap: inherit }

@media (max-width: 860px) {
  .race { grid-template-columns: minmax(0, 1fr) }
}

@media (max-width: 600px) {
  #advice:has(+ button) { font-size: 14px; line-height: 1 }
  .bridge { gap: 6px }

  /* It would hide most of so small a chart, so it goes below the tiller. */
  .placard {
    grid-area: 3 / 1;
    grid-template-columns: 1fr auto;
    align-items: center;
    gap: 4px 8px;
    width: 100%;
    margin: 0;
    padding: 6px 8px;
  }

  .placard h2 { font-size: 18px; text-align: left }
  .placard button.grand { grid-area: 1 / 2; min-height: 40px }
  .placard ul, .ways-out { grid-column: 1 / -1 }
  .ways-out { grid-template-columns: 1fr 1fr }
  .placard ul { gap: 1px; padding-left: 16px; font-size: 14px; line-height: 1.15 }
}
