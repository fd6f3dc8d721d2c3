.spot { fill: var(--cream); fill-opacity: 0; cursor: pointer; -webkit-tap-highlight-color: transparent; outline: none }
.spot:focus-visible { fill-opacity: 0.2; stroke: var(--hint); stroke-width: 8 }

@media (hover: hover) {
  .spot:hover { fill-opacity: 0.15 }
}
