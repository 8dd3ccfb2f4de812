/* The canvas leaves room for these panels. If their heights or breakpoints change, see art/panels.stet. */
footer {
  position: absolute;
  inset: auto var(--edge) var(--edge);
  display: grid;
  justify-items: center;
  gap: 8px;
  pointer-events: none;
}

/* The mirror's words change, and mustn't move "Wave on" from under a finger. */
.window { display: flex; gap: 8px; width: min(100%, 23rem); line-height: 1.15 }

p {
  flex: 1;
  display: grid;
  place-content: center;
  margin: 0;
  padding: 3px 8px;
  font-weight: 600;
  font-variant-numeric: tabular-nums;
  text-align: center;
}

p.clear { background: #c9f7d9 }

#wave {
  flex: none;
  width: 3.4rem;
  height: auto;
  min-height: 44px;
  padding: 0 4px;
  font-weight: 800;
  line-height: 1;
  white-space: normal;
  pointer-events: auto;
  touch-action: none;
}

#wave[aria-disabled="false"] { background: var(--yellow) }

#hold {
  width: min(100%, 23rem);
  pointer-events: auto;
  touch-action: none;
}

#hold[aria-pressed="true"] { translate: 0 5px; background: var(--yellow); box-shadow: none }

#hold.foreman { flex-direction: column; gap: 0; opacity: 1; line-height: 1.15; cursor: default }
#hold.foreman[aria-pressed="false"] { background: #8fd3ff }
small { color: inherit; font-size: 0.8em; font-weight: 600 }

kbd { border-color: currentColor; color: inherit; font-size: 0.8rem }

@media (hover: none) {
  kbd { display: none }
}

@media (max-height: 480px) {
  #hold { width: 16rem; height: 46px; font-size: 1rem }
}

@media (max-height: 480px) and (min-width: 480px) {
  footer { display: flex; justify-content: space-between; align-items: end }
  #hold { flex: none }
}
