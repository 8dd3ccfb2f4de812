.stars { display: flex; justify-content: center; color: #b3ac98; line-height: 0 }
.stars :global(svg) { width: 1em; height: 1em; stroke-width: 1.5 }
.earned { color: var(--ink) }
.earned :global(svg) { fill: var(--yellow) }
