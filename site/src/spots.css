.spot { fill: var(--cream); fill-opacity: 0; cursor: pointer; -webkit-tap-highlight-color: transparent }

@media (hover: hover) {
  .spot:hover { fill-opacity: 0.15 }
}
