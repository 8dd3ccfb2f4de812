.report { width: min(36rem, 100vw - 2 * var(--edge)); max-width: none; text-align: center }
.rating { font-size: clamp(2rem, 8vh, 3.4rem) }
h2 { margin-top: 8px; outline: none }
p { max-width: none }
#tally { margin-top: 6px; font-weight: 700 }
footer { justify-content: center }
