.stars { height: var(--star-size, 1.05rem); width: calc(3 * var(--star-size, 1.05rem)) }
path { fill: none; stroke: #a8916a; stroke-width: 1.5; stroke-linejoin: round }
.lit { fill: #ffc62e; stroke: #b87400 }
