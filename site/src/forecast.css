.forecast { fill: none; stroke-linecap: round; pointer-events: none }
.for-player { stroke: var(--cream) }
.for-friend { stroke: var(--rose) }
polyline { stroke-width: 7; stroke-dasharray: 0 14 }
circle { stroke-width: 4.5; stroke-dasharray: 8 10 }
.exit { stroke-width: 9 }
