/* The canvas leaves room for these panels. If their heights or breakpoints change, see art/panels.stet. */
header {
  position: absolute;
  inset: var(--edge) var(--edge) auto;
  display: grid;
  grid-template-columns: minmax(max-content, 1fr) minmax(0, 28rem) minmax(max-content, 1fr);
  gap: 8px;
  align-items: start;
  pointer-events: none;
}

hgroup { justify-self: start; padding: 8px 16px; white-space: nowrap }
h1 { margin: 0; font-size: 1.25rem }
hgroup p { margin: 0; font-size: 0.85rem }

.board { padding: 8px 20px 10px }
dl { display: flex; justify-content: space-between; gap: 0 12px; margin: 0; text-align: center }
dl > div { display: block }
dt { font-size: 0.68rem; font-weight: 700; letter-spacing: 0.05em; text-transform: uppercase }
dd { margin: 0; font-size: 1.6rem; font-weight: 800; line-height: 1.1; font-variant-numeric: tabular-nums }
.hurry dd { color: var(--red) }

.tools { justify-self: end; display: flex; gap: 6px; pointer-events: auto }
.tools button { width: 44px; height: 44px }

@media (max-width: 800px), (max-height: 480px) {
  .board { padding: 6px 12px 8px }
  dl { gap: 0 8px }
  dt { font-size: 0.6rem; letter-spacing: 0 }
  dd { font-size: 1.2rem }
}

@media (max-width: 640px) {
  header { grid-template-columns: minmax(0, 1fr) auto }
  hgroup { display: none }
  .tools { flex-direction: column }
}

@media (max-width: 400px) {
  .board { padding-inline: 8px }
  dl { gap: 0 4px }
  dt { font-size: 0.65rem; text-transform: none }
  dd { font-size: 1rem }
}
