.sky {
  grid-area: 1 / 1;
  width: 100%;
  height: 100%;
  contain: size;
  background: linear-gradient(#0b0d26, #231a55 55%, #6b3275);
}
.stars { stroke: #fff; stroke-width: 1.4; stroke-linecap: round; opacity: 0.45 }
.walls { fill: #16153a }
.mast { fill: #8a6a2c }
.windows { fill: #ffd680; opacity: 0.55 }
.landmark { fill: #f0bd7c; fill-rule: evenodd; filter: drop-shadow(0 0 10px #ff9a4d88) }

.dial { fill: #16153a; stroke: var(--gold); stroke-width: 2; filter: drop-shadow(0 0 16px #ffc93c66) }
.bulb { fill: var(--edge); transition: fill 300ms }
.lit { fill: var(--gold) }
.count { fill: var(--cream); font-size: 62px; font-weight: 800; text-anchor: middle; animation: call 300ms ease-out }
.midnight { fill: var(--gold); font-size: 29px }

.firework {
  fill: none;
  stroke: var(--hat);
  stroke-width: 13;
  stroke-dasharray: 0.15 0.85;
  opacity: 0;
  animation: burst 1.9s ease-out infinite;
}

.confetti { position: fixed; inset: 0; overflow: hidden; pointer-events: none; animation: appear 600ms }
.confetti i { position: absolute; top: -20px; width: 8px; height: 13px; background: var(--hat); animation: fall linear infinite }

@keyframes appear { from { opacity: 0 } }
@keyframes call { from { scale: 1.5; opacity: 0 } }
@keyframes burst {
  from { scale: 0.05; opacity: 1 }
  55% { scale: 1; opacity: 1 }
  to { scale: 1.1; translate: 0 10px; opacity: 0 }
}
@keyframes fall { to { transform: translate(40px, 105vh) rotate3d(1, 2, 1, 900deg) } }

/* The sky is only a strip here, so the dial takes all of its height. */
@variant sideways {
  .tower { scale: 1.35 }
}

@media (prefers-reduced-motion: reduce) {
  .count, .firework { animation: none; opacity: 1 }
  .confetti { display: none }
}
