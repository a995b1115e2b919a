.chart {
  container-type: size;
  width: min(100%, max(480px, (100dvh - 232px) * 1.324));
  aspect-ratio: 980 / 740;
  margin: auto;
}

svg {
  /* Words are in the chart's units, so they take more as it shrinks. That keeps them at about 12
     pixels on the screen, down to a chart 205 high, which is the least that the bridge leaves. */
  --word-size: max(18px, 61px - 8.7cqh);
  display: block;
  width: 100cqw;
  height: 100cqh;
  overflow: visible;
  cursor: ew-resize;
  touch-action: pan-y;
  user-select: none;
}

text { fill: var(--foreground); text-anchor: middle }
#clock { font-size: 52px; font-weight: 700 }
#lap { font-size: max(22px, var(--word-size)) }

.boat { color: #ff7a5e }
.boat.rival { color: var(--rival); opacity: 0.85 }
.coasting .plank { fill-opacity: 0.35 }
.reflection { fill: url(#glare) }
.stays { fill: none; stroke: currentColor; stroke-width: 1.2 }
.tub { fill: currentColor; stroke: #fff; stroke-width: 1.5 }
.plank { stroke: #e9dcba; stroke-width: 0.7 }
.name, .mishap { font-size: var(--word-size); font-weight: 700; stroke: #0d1226; stroke-width: calc(var(--word-size) / 6); paint-order: stroke }

/* The words lie wholly beyond their berth, and the cry of a foul takes a second line. */
.name, .mishap { text-anchor: end }
.label-right text { text-anchor: start }
.name { translate: 0 0.33em }
.mishap { translate: 0 -0.8em }
.label-above .name { translate: 0 -0.25em }
.label-above .mishap { translate: 0 -1.3em }
.label-below .name { translate: 0 0.92em }
.label-below .mishap { translate: 0 2em }

.rival .name { fill: var(--rival) }
.mishap { fill: var(--alarm); font-size: max(26px, var(--word-size)); opacity: 0; animation: linger 2s }
.jetsam { color: #ffd9a0; opacity: 0.42; animation: linger 2.5s }

@keyframes linger {
  from, 50% { opacity: 1 }
}
