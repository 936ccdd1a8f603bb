.in_reach .filling { pointer-events: all; cursor: grab }
.in_reach .held { cursor: grabbing }
.halo { fill: transparent; stroke-width: 40; stroke-dasharray: 110 90; stroke-linecap: round }
.fillings, .filling { outline: none }
.filling:focus-visible .halo { stroke: #1d4fb8; stroke-dasharray: none }
.held .halo { stroke: #5b3213 }
.refused .halo { fill: #ff5a4540; stroke: #c62617 }
.faint { fill: #4f6b70; opacity: 0.55 }

@media (hover: hover) {
  .filling:not(.held, :focus-visible):hover .halo { stroke: #5b321380 }
}
