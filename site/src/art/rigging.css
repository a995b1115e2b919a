.stay, .rope, .mast, .spar, .foot { fill: none; stroke-linecap: round }
.stay { stroke: #7f87b3; stroke-width: 1.2; opacity: 0.6 }
.rope { stroke: #d9c9a0; stroke-width: 2.2 }
.mast { stroke: #47726b; stroke-width: 9 }
.spar { stroke: #9a6f3f; stroke-width: 7 }
.foot { stroke: #d8a93c; stroke-width: 6 }
.brass { fill: #d8a93c }
.face { fill: #e5b08a }
.hat { fill: #07080f; stroke: #555c85 }
.enamel { fill: #f6f1e2 }
.pennant, .tub { fill: #cf3a28 }
.rival .pennant, .rival .tub { fill: #35a99c }

/* A sign's glow reaches over its neighbors, and is no part of it to press on. */
.heat { fill: url(#embers); pointer-events: none }
.gloom { fill: #070a1c }
.shade { fill: #070a1c; opacity: 0.68 }
.roll { fill: url(#roll) }
.roll-end { fill: #1b2226; stroke: #b3c2c6; stroke-width: 1.5 }
.glare { fill: url(#dazzle); fill-opacity: 0.5 }
.glare ellipse { fill-opacity: 0.2 }

/* A letter flies off once, when it's first drawn as a flake. */
.flake {
  opacity: 0;
  transform-box: fill-box;
  transform-origin: center;
}

@media (prefers-reduced-motion: no-preference) {
  .flake { animation: blister 1.8s ease-in }
}

@keyframes blister {
  from { opacity: 1 }
  18% { transform: scale(1.6); opacity: 1; filter: drop-shadow(0 0 5px #ff7a2e) }
  to { transform: translate(var(--drift), -130px) rotate(140deg) scale(0.7); opacity: 0 }
}
