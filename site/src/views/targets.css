.target { fill: transparent; cursor: pointer; outline: none }

/* The clear stroke makes a place wider to a finger than it looks. */
.shape { stroke: transparent; stroke-width: 12 }
.target[aria-pressed="true"] .shape { fill: rgb(190 225 255 / 0.12) }
.target:focus-visible .shape { stroke: #fff; stroke-width: 3; fill: rgb(255 255 255 / 0.15); filter: drop-shadow(0 0 2px #000) }

@media (hover: hover) {
  .target:hover .shape { fill: rgb(255 255 255 / 0.2) }
}
