/* The clear stroke makes a flight wider to a finger than it looks. */
.target { fill: transparent; stroke: transparent; stroke-width: 12; cursor: pointer; outline: none }
.target[aria-pressed="true"] { fill: rgb(190 225 255 / 0.12) }
.target:focus-visible { stroke: #fff; stroke-width: 3; fill: rgb(255 255 255 / 0.15); filter: drop-shadow(0 0 2px #000) }

@media (hover: hover) {
  .target:hover { fill: rgb(255 255 255 / 0.2) }
}
