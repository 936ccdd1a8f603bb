.stroke {
  stroke: #fff;
  stroke-width: 34;
  stroke-dasharray: 90 90;
  stroke-linecap: round;
}

.grip { cursor: grab; outline: none }
.grip.held { cursor: grabbing }
.reach { fill: transparent }
.knob { fill: #fffaf0; stroke: #5b3213; stroke-width: 26; transition: scale 0.12s }
.arrows { fill: none; stroke: #5b3213; stroke-width: 22; stroke-linecap: round; stroke-linejoin: round }
.grip:hover .knob, .held .knob { fill: #ffd45e; scale: 1.2 }
.grip:focus-visible .reach { stroke: #1d4fb8; stroke-width: 40 }
