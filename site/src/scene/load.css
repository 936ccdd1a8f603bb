.name {
  fill: #3d2714;
  stroke: #fffaf0;
  stroke-width: 36;
  stroke-linejoin: round;
  paint-order: stroke;
  font-size: 145px;
  font-weight: 700;
  text-anchor: middle;
}

@media (max-width: 560px), (max-height: 520px) {
  .name { font-size: 220px; translate: 0 50px }
}
