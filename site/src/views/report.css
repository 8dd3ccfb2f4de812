.report { width: min(42rem, 100vw - 2 * var(--edge)); max-width: none; text-align: center }
.rating { font-size: clamp(2rem, 8vh, 3.4rem) }
h2 { margin-top: 8px; outline: none }
p { max-width: none; color: inherit; text-wrap: balance }
canvas { display: block; width: 100%; height: clamp(104px, 23vmin, 184px); border-radius: 12px }
#tally { margin-top: 6px; font-weight: 700 }
small { display: block; margin-top: 0 }
footer { justify-content: center }

@media (max-height: 600px) {
  small { display: none }
}

@media (max-height: 480px) {
  /* This leaves room below for the notice that a score could not be saved. */
  .report { margin-top: var(--edge); padding-block: 10px }
  .report > * { margin-block: 4px 0 }
  h2 { font-size: 1.3rem }
}

@media (max-height: 350px) {
  .report { max-height: calc(100% - 2 * var(--edge)); padding-inline: 8px }
  .rating, .report h2 { font-size: 1.2rem }
  p { font-size: 0.8rem }
}
