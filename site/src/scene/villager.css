.limbs { opacity: 0.62 }
.boot { fill: #4a2c17 }
.arms { fill: none; stroke-width: 70; stroke-linecap: round }
.skin { fill: #ffe0c2 }
.limbs .skin { stroke: #7a4a26; stroke-width: 14 }
.hood { stroke: #fffaf0; stroke-width: 16 }
.cheek { fill: #ff9d8a; opacity: 0.7 }

.features {
  fill: none;
  stroke: #3a2213;
  stroke-width: 22;
  stroke-linecap: round;
  stroke-linejoin: round;
}

.walking .boot { animation: step 0.18s ease-in-out infinite alternate }
.walking .boot + .boot { animation-direction: alternate-reverse }

@keyframes step {
  from { translate: 0 -50px }
  to { translate: 0 50px }
}

.name {
  fill: #3d2714;
  stroke: #fffaf0;
  stroke-width: 36;
  stroke-linejoin: round;
  paint-order: stroke;
  font-size: 145px;
  font-weight: 700;
  text-anchor: middle;
}

@media (max-width: 560px), (max-height: 520px) {
  .name { font-size: 220px; translate: 0 50px }
}
