.stroke {
  stroke: #fff;
  stroke-width: 34;
  stroke-dasharray: 90 90;
  stroke-linecap: round;
}

.cuts, .grip { outline: none }
.grip { opacity: 0 }
.grip.picked { opacity: 1; pointer-events: all; cursor: grab }
.grip.held { cursor: grabbing }
.reach { fill: transparent }
.knob { fill: #fffaf0; stroke: #5b3213; stroke-width: 26; transition: scale 0.12s }
.arrows { fill: none; stroke: #5b3213; stroke-width: 22; stroke-linecap: round; stroke-linejoin: round }
.grip:hover .knob, .held .knob { fill: #ffd45e; scale: 1.2 }
.grip:focus-visible .reach { stroke: #1d4fb8; stroke-width: 40 }

.demonstration path { stroke: #5b3213; stroke-width: 30; stroke-dasharray: 90 110; stroke-linecap: round; opacity: 0.45 }
.demonstration circle { fill: #fffaf0; stroke: #5b3213; stroke-width: 26; animation: sweep 2.6s ease-in-out infinite }
.demonstration text { fill: #22380f; font: italic 700 300px var(--font-heading); text-anchor: middle }

@keyframes sweep {
  0% { opacity: 0; translate: 0 0 }
  15% { opacity: 1; translate: 0 0 }
  80% { opacity: 1; translate: 0 6200px }
  100% { opacity: 0; translate: 0 6200px }
}

@media (prefers-reduced-motion: reduce) {
  .demonstration circle { animation: none }
}
