/* The clear stroke makes a flight wider to a finger than it looks. */
.target { fill: transparent; stroke: transparent; stroke-width: 12; cursor: pointer; outline: none }
.target[aria-pressed="true"] { fill: rgb(190 225 255 / 0.12) }

@media (hover: hover) {
  .target:hover { fill: rgb(255 255 255 / 0.2) }
}
