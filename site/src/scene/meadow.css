.leaf { fill: #4f8a3c; stroke: #3f7231; stroke-width: 2.5; stroke-linejoin: round }
.tuft { fill: #a3c56c; opacity: 0.75 }
.petal { fill: #fbf8ea }
.pollen { fill: #f4bf37 }
.pebble { fill: #93a08b; stroke: #5e7452; stroke-width: 2.5 }
.gleam { fill: none; stroke: #c5cfbb; stroke-width: 4; stroke-linecap: round }
