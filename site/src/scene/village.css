.lane { fill: none; stroke: #9db366; stroke-width: 900; stroke-linecap: round }
.green { fill: #9db366 }
.shade { fill: #16290f; opacity: 0.28 }
.stalk, .cap, .window { stroke: #4a2c17; stroke-width: 4; stroke-linejoin: round }
.stalk { fill: #f7ebd0 }
.spot { fill: #fffaf0 }
.door { fill: #7a4a26 }
.window { fill: #55606e; transition: fill 0.4s }
.fed .window, .fed .door { fill: #ffc93c }
.heart { fill: #ff6b81; stroke: #fffaf0; stroke-width: 4; animation: float 1.4s ease-in-out 5 alternate }

@keyframes float {
  to { translate: 0 -26px; scale: 1.25 }
}

@media (prefers-reduced-motion: reduce) {
  .heart { animation: none }
}
