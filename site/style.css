@import "stet/look";

@palette { color: #1f7a4d; gray: warm }

:root {
  --ink: #26302a;
  --cream: #fffaf0;
  --orange: #ff9440;
  --yellow: #ffd83d;
  --red: #c62f22;
  --radius: 12px;
  --edge: clamp(8px, 1.6vmin, 16px);
  --font-sans: ui-rounded, "Trebuchet MS", "Liberation Sans", system-ui, sans-serif;
  --font-heading: Rockwell, "Roboto Slab", Georgia, "DejaVu Serif", serif;
}

main {
  position: fixed;
  inset: 0;
  overflow: hidden;
  background: #9bc862;
  color: var(--ink);
  -webkit-user-select: none;
  user-select: none;
  -webkit-touch-callout: none;
}

h1, h2 { font-weight: 800 }

#lane { position: absolute; inset: 0; width: 100%; height: 100%; touch-action: none }

.panel, dialog {
  border: 2px solid var(--ink);
  border-radius: 16px;
  background: var(--cream);
  box-shadow: 0 3px 0 rgb(24 44 40 / 0.35);
  color: var(--ink);
}

dialog::backdrop { background: rgb(24 44 40 / 0.35); backdrop-filter: none }
dialog h2 { font-family: var(--font-heading); font-size: 1.7rem }

button.big {
  height: 60px;
  margin-bottom: 5px;
  gap: 12px;
  border: 2px solid var(--ink);
  border-radius: 18px;
  background: var(--orange);
  box-shadow: 0 5px 0 var(--ink);
  color: var(--ink);
  font-size: 1.25rem;
  font-weight: 800;
}
