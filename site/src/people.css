.person { transition: translate 220ms ease-out, opacity 260ms; pointer-events: none }

.skin-0 { --skin: #f7d3b2 }
.skin-1 { --skin: #e0a878 }
.skin-2 { --skin: #bd8052 }
.skin-3 { --skin: #9a6240 }
.hair-0 { --hair: #6b4128 }
.hair-1 { --hair: #b06a30 }
.hair-2 { --hair: #8c8794 }
.skin { fill: var(--skin) }
.hair { fill: var(--hair) }
.eyes { stroke: #24162b; stroke-width: 3.4; stroke-linecap: round }
.mouth { fill: #5c1830 }

.arrow { fill: #fff; stroke: var(--night); stroke-width: 2.5; stroke-linejoin: round }
.hat { fill: var(--hat); stroke: var(--hat); stroke-width: 2; stroke-linejoin: round }
.reveler .coat { fill: color-mix(in srgb, var(--hat) 45%, #25275a) }
text { fill: var(--night); font-weight: 800; text-anchor: middle }
.hat-number { font-size: 31px }
.two-digits { font-size: 27px; letter-spacing: -2px }

.spotlight {
  fill: var(--hat);
  fill-opacity: 0.2;
  stroke: var(--hat);
  stroke-width: 2.5;
  opacity: 0;
  transition: opacity 200ms;
}
.hands { transition: translate 200ms }
.ready .spotlight { opacity: 1 }
.ready .hands { translate: 0 -12px }
.ready .body { animation: bounce 500ms ease-in-out infinite alternate }
.shoved .body { animation: stumble 260ms }
.leaving { opacity: 0 }
:global(.celebrating) .hands { translate: 0 -20px }
:global(.celebrating) .person .body { animation: cheer 360ms ease-out infinite alternate }
:global(.celebrating) .person:nth-child(odd) .body { animation-delay: -360ms }
:global(.celebrating) .halo { --own: var(--gold); filter: drop-shadow(0 0 14px var(--gold)) }
:global(.over) .spotlight, :global(.over) .arrow { display: none }

.player { --own: var(--cream); --wool: #3d7bff; --skin: #e0a878 }
.friend { --own: var(--rose); --wool: #e8336b; --skin: #bd8052 }
.halo { fill: var(--own); fill-opacity: 0.22; stroke: var(--own); stroke-width: 3 }
.coat { fill: var(--cream) }
.wool { fill: var(--wool) }
.tag { fill: var(--own) }
.name { font-size: 17px }

@keyframes stumble { 30% { rotate: 14deg } 70% { rotate: -9deg } }
@keyframes cheer { to { translate: 0 -9px } }
@keyframes bounce { to { translate: 0 -3px } }

@media (prefers-reduced-motion: reduce) {
  .person { transition: none }
  .person .body { animation: none !important }
}
