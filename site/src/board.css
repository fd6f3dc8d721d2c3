.board { display: block; width: 100%; height: 100%; user-select: none; touch-action: manipulation }
.curb { fill: #191a3f }
.bulbs { fill: none; stroke: #ffdf8e; stroke-width: 6; stroke-linecap: round; stroke-dasharray: 0 1 }
.stone { fill: #252757 }
.pale { fill: var(--raised) }
.spark { fill: #fff; stroke: var(--rose); stroke-width: 3; animation: spark 240ms ease-out; pointer-events: none }

@keyframes spark { from { scale: 0.2; rotate: -40deg } }

@media (prefers-reduced-motion: reduce) {
  .spark { animation: none }
}
