.marks { transition: opacity 0.3s }
.stale { opacity: 0.3 }
.dot circle { fill: #fff; stroke: #22140a; stroke-width: 20 }
.dot path { fill: #22140a }
.balanced { fill: none; stroke: #2c9a2f; stroke-width: 48 }
.pull { stroke: #c62617; stroke-width: 36; stroke-dasharray: 50 60; stroke-linecap: round }
.hint { stroke: #1d6fd8; stroke-width: 60; stroke-dasharray: 1 130; stroke-linecap: round }
