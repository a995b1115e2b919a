.entry { display: grid; gap: 5px }
.entry :global([role="tablist"]) { display: grid; gap: 2px; margin: 0; border: 0; box-shadow: none }

.entry :global([role="tab"]) {
  justify-content: space-between;
  min-height: 30px;
  margin: 0;
  padding: 0 10px;
  border: 0;
  border-radius: 6px;
  font-size: 16px;
}

.entry :global([role="tab"][aria-selected="true"]) {
  background: var(--accent);
  box-shadow: inset 3px 0 var(--gold);
  color: var(--gold);
  font-weight: 700;
}

.details { display: grid; gap: 3px; margin: 0; padding: 0 }
.details > * { margin: 0 }
.blurb { min-height: 2.4em; color: var(--muted-foreground); font-style: italic; line-height: 1.2 }
.against { display: flex; align-items: baseline; justify-content: space-between }
.against b { color: var(--rival) }
.rival-rig { display: grid; grid-template-columns: 110px 110px; justify-content: center; gap: 2px }
.rival-dabs { min-height: 2.4em; color: var(--muted-foreground); font-size: 13px; line-height: 1.2; text-align: center }
.honors, .honors span { display: flex; align-items: center; gap: 5px; color: inherit }
