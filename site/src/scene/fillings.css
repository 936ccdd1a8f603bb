.in_reach .filling { pointer-events: all; cursor: grab }
.in_reach .held { cursor: grabbing }
.halo { fill: transparent; stroke-width: 40; stroke-dasharray: 110 90; stroke-linecap: round }
.held .halo { stroke: #5b3213 }
.refused .halo { fill: #ff5a4540; stroke: #c62617 }
.faint { fill: #4f6b70; opacity: 0.55 }

@media (hover: hover) {
  .filling:not(.held):hover .halo { stroke: #5b321380 }
}
