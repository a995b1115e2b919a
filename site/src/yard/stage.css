svg { display: block; width: 100%; height: auto; overflow: visible }
.tag rect { fill: #0b0f22; opacity: 0.88 }
.tag text { fill: var(--foreground); font-size: 14.5px; text-anchor: middle }
