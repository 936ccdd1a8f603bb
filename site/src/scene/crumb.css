.dough { fill: var(--dough) }
.pores, .flour, .wrinkles, .shine { fill: none; stroke-linecap: round }
.pores { stroke: var(--crust); stroke-width: 40; opacity: 0.24 }
.flour { stroke: #fff; stroke-width: 24; opacity: 0.5 }
.toasting, .crust { fill: none; stroke: var(--crust); stroke-linejoin: round }
.toasting { stroke-width: 260; opacity: 0.2 }
.toasting.wide { stroke-width: 620; opacity: 0.12 }
.crust { stroke-width: 130; opacity: 0.85 }

.raisin { fill: #4b2039; stroke: #33122a; stroke-width: 16; stroke-linejoin: round }
.wrinkles { stroke: #2a0d21; stroke-width: 28 }
.shine { stroke: #a2638a; stroke-width: 26 }

.shadow { fill: #16290f; opacity: 0.32 }
.side { fill: color-mix(in srgb, var(--crust) 72%, #2b1405) }
.piece { fill: #5b3213; stroke: #5b3213; stroke-width: 26; stroke-linejoin: round }
