.linen { fill: #fdf6e4 }
.check { fill: #c9503a; opacity: 0.42 }
.shadow { fill: #3d1a0c; opacity: 0.3 }
.edge { fill: #4f6b70 }
.wood { fill: #7d9fa3 }
.grain, .groove, .flour { fill: none; stroke-linecap: round }
.grain { stroke: #4f6b70; stroke-width: 26; opacity: 0.22 }
.groove { stroke: #4f6b70; stroke-width: 60; opacity: 0.4 }
.flour { stroke: #fff; stroke-width: 60; opacity: 0.6 }
