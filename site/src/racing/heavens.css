.ray { stroke: #ffe2a0; stroke-width: 1.2; stroke-dasharray: 34 110; opacity: 0.16 }
.flame { fill: #f79a2e }
.shadow { fill: #060818; opacity: 0.88 }
.rock { fill: #a8978a }
.crater { fill: #85756d; stroke: #c4b3a3; stroke-width: 1.5 }
.legend { fill: #9198c4; font-size: var(--word-size); font-style: italic; text-anchor: end }
.legend.hot { fill: #ffb08a }
.blister-line { stroke: #ff9a66; stroke-dasharray: 2 8; stroke-width: 1.5; opacity: 0.55 }
.finish-line { stroke: #f5ebd3; stroke-width: 6; stroke-dasharray: 6; opacity: 0.7 }
.chevron { fill: none; stroke: #f5ebd3; stroke-width: 2.5; stroke-linecap: round; opacity: 0.4 }
.string { stroke: #e6d9b8; stroke-width: 1.5 }
.flag-0 { fill: #ef5a44 }
.flag-1 { fill: #f5ebd3 }
.flag-2 { fill: #64a9ee }
.buoy { fill: #ef5a44; stroke: #fff; stroke-width: 2.5 }
