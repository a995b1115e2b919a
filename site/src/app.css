.regatta {
  --header-height: 64px;
  max-width: 1560px;
  margin: 0 auto;
  padding: 0 16px 16px;
}

header {
  display: flex;
  align-items: center;
  gap: 1.4vw;
  min-height: var(--header-height);
}

h1 {
  display: flex;
  color: var(--gold);
  font-size: clamp(17px, 4.6vw, 30px);
  filter: drop-shadow(2px 2px 0 #a52f22);
}

nav { display: flex; gap: 4px; margin-left: auto }

/* "Pause" and "Sail on" are one size, so that each takes just the other's place. */
.pause { width: 5em; padding-inline: 0 }

.motto { color: var(--muted-foreground); font-size: 16px; font-style: italic }

@media (max-width: 1080px) {
  .motto { display: none }
}

@media (max-width: 600px) {
  .regatta { --header-height: 52px }
}
