footer {
  position: absolute;
  inset: auto var(--edge) var(--edge);
  display: grid;
  justify-items: center;
  gap: 8px;
  pointer-events: none;
}

p { margin: 0; padding: 6px 16px; font-weight: 600; font-variant-numeric: tabular-nums }
p.clear { background: #c9f7d9 }

button {
  width: min(100%, 23rem);
  height: 60px;
  margin-bottom: 5px;
  gap: 12px;
  border: 2px solid var(--ink);
  border-radius: 18px;
  background: var(--orange);
  box-shadow: 0 5px 0 var(--ink);
  color: var(--ink);
  font-size: 1.25rem;
  font-weight: 800;
  pointer-events: auto;
  touch-action: none;
}

button[aria-pressed="true"] { translate: 0 5px; background: var(--yellow); box-shadow: none }

@media (hover: none) {
  kbd { display: none }
}

@media (max-height: 480px) {
  footer { display: flex; justify-content: space-between; align-items: end }
  button { width: 16rem; height: 46px; font-size: 1rem }
}
