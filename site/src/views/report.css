.report { width: min(42rem, 100vw - 2 * var(--edge)); max-width: none; text-align: center }
.rating { font-size: clamp(2rem, 8vh, 3.4rem) }
h2 { margin-top: 8px; outline: none }
p { max-width: none; color: inherit; text-wrap: balance }
canvas { display: block; width: 100%; height: clamp(64px, 12vmin, 92px); border-radius: 12px }
#tally { margin-top: 6px; font-weight: 700 }
footer { justify-content: center }
