path { stroke-linejoin: round }

.landing { fill: var(--stone); stroke: var(--stone); stroke-width: 0.5 }
.wall.runs-east, .risers.runs-south { fill: var(--sunlit-wall); stroke: var(--sunlit-wall); stroke-width: 0.8 }
.wall.runs-south, .risers.runs-east { fill: var(--shaded-wall); stroke: var(--shaded-wall); stroke-width: 0.8 }
.arcade.runs-east { fill: #43244d }
.arcade.runs-south { fill: #ffcf70 }
.foundations { fill: var(--floor) }

.tread { stroke: #8a5560; stroke-width: 0.6 }
.height-0 { fill: #cfa48f }
.height-1 { fill: #dcb89f }
.height-2 { fill: #e9cdb1 }
.height-3 { fill: #f5e2c6 }
.height-4 { fill: #fff7e2 }

.scaffold {
  fill: rgb(98 104 172 / 0.72);
  stroke: rgb(214 218 255 / 0.6);
  stroke-width: 1.2;
  stroke-dasharray: 4 4;
}

.floor { fill: var(--floor); transition: fill 0.35s }
.floor.met { fill: var(--garden) }
.floor.broken { fill: var(--ruin) }
