.mark {
  fill: none;
  stroke: currentColor;
  stroke-linecap: round;
  stroke-linejoin: round;
}

.mark.square { stroke-linecap: square }
.mark.butt { stroke-linecap: butt }

.varnish { fill: #ffb3384d; stroke: #bd7a14; stroke-width: 4 }
.glint { fill: #fff; stroke: #6b4300; stroke-width: 3 }
.streak { stroke: var(--ground); stroke-linecap: butt }
.runs { stroke-width: 5; stroke-linecap: round }

.lettering {
  display: inline-flex;
  flex-wrap: wrap;
  justify-content: center;
  gap: 0.25em 0.5em;
}

svg {
  height: 1em;
  overflow: visible;
}

.picked { color: #fff }
.underline { fill: none; stroke: #ff8266; stroke-width: 13; stroke-linecap: round }

@media (prefers-reduced-motion: no-preference) {
  .wet .mark path { animation: brush-on 0.5s calc(var(--turn) * 45ms) backwards }
}

@keyframes brush-on {
  from { stroke-dasharray: 0 1; opacity: 0 }
  10% { opacity: 1 }
  to { stroke-dasharray: 1 1 }
}
