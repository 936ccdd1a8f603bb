.alarm { fill: #ff5a45; fill-opacity: 0.3; stroke: #c62617; stroke-width: 56; stroke-dasharray: 150 101 }
