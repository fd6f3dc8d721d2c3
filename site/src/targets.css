.target { cursor: pointer; color: var(--cream); -webkit-tap-highlight-color: transparent }
rect { fill: currentColor; fill-opacity: 0.1 }
[data-move="stay"] rect { fill-opacity: 0 }
path {
  fill: none;
  stroke: currentColor;
  stroke-opacity: 0.55;
  stroke-width: 6;
  stroke-linecap: round;
  stroke-linejoin: round;
}
.unseen { opacity: 0 }
.hinted { color: var(--hint) }
.hinted rect { fill-opacity: 0.3; stroke: currentColor; stroke-width: 5 }
.hinted path { stroke-opacity: 1 }

@media (hover: hover) {
  .target:hover rect { fill-opacity: 0.2 }
}
