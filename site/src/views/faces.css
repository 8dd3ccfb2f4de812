/* The row keeps its height when it's empty, so that the scoreboard doesn't jump. */
#faces { display: flex; flex-wrap: wrap; justify-content: center; gap: 1px; min-height: 22px; margin-top: 2px }
svg { flex: 0 1 22px; min-width: 0; height: 22px; fill: var(--ink) }
.ring { fill: none; stroke: var(--cream); stroke-width: 2.2; rotate: -90deg }
path { fill: none; stroke: var(--ink); stroke-width: 1.7; stroke-linecap: round }

/* A second line would hide too much of the road, so the faces shrink instead. */
@media (max-height: 480px) {
  #faces { flex-wrap: nowrap; margin-block: 0 -3px }
}
