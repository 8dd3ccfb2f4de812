svg { display: block; width: 100%; margin-top: 4px; overflow: visible; fill: var(--ink) }
polyline { fill: none; stroke-width: 2.5; stroke-linecap: round }
.ahead { stroke: #74777d }
.done { stroke: var(--orange); stroke-width: 3 }
circle { fill: var(--orange); stroke: var(--ink); stroke-width: 1.5 }
