section {
  position: absolute;
  top: 50%;
  right: 3vw;
  translate: 0 -50%;
  display: grid;
  gap: 18px;
  width: 25.5rem;
  max-width: calc(100% - 2 * var(--edge));
  max-height: calc(100% - 2 * var(--edge));
  padding: 26px;
  overflow-y: auto;
  border-radius: 24px;
}

h1, p, ul { margin: 0 }
h1 { font-size: 2.5rem; line-height: 1.05 }
h1 small { display: block; color: var(--primary-text); font-size: 0.5em; font-weight: inherit }

.how { display: grid; gap: 10px; padding: 0; line-height: 1.35 }
.how li { display: grid; grid-template-columns: 48px 1fr; gap: 12px; align-items: center; margin: 0 }
.how span { height: 24px; border: 2px solid var(--ink); border-radius: 7px; font-weight: 800; text-align: center }
.key { box-shadow: inset 0 -4px 0 rgb(0 0 0 / 0.15) }
.shoulder { background: #2fcf7a; color: var(--cream); font-size: 22px; line-height: 16px }
.honk { background: var(--yellow); color: #a31f14; font-size: 11px; line-height: 20px; rotate: -6deg }

.week { display: grid; grid-template-columns: repeat(5, 1fr); gap: 6px }
.week button {
  display: grid;
  justify-content: center;
  justify-items: center;
  gap: 2px;
  padding: 8px 0;
  border: 2px solid #d8d2c0;
  border-radius: 12px;
}
.week button:hover { border-color: var(--ink) }
.week button[aria-pressed="true"] { border-color: var(--ink); background: #dff0c2 }
.week .weekend { grid-column: 1 / -1; align-content: center; padding-block: 6px }

.picker { display: flex; align-items: center; gap: 8px }
.picker label { margin: 0; font-weight: 700 }
.picker input { width: 3.6rem; font-size: 1rem; text-align: center; -webkit-user-select: text; user-select: text }
.picker button { margin-inline-start: auto }

#blurb b { display: block }

/* The card keeps its height from lane to lane, so that the field and the buttons stay put. */
.picking .about { min-height: 4lh }

@media (orientation: portrait) {
  section { inset: auto 0 var(--edge); margin-inline: auto; translate: none }
}

@media (max-width: 640px), (max-height: 600px) {
  section { gap: 10px; padding: 14px 16px; font-size: 0.85rem }
  h1 { font-size: 1.4rem }
  h1 small { display: inline; font-size: 1em }
  .how { gap: 6px }
}

/* The lane's controls need the room, and the instructions are still on each day's card. */
@media (max-height: 600px), (max-height: 760px) and (min-width: 641px) {
  .picking .how { display: none }
}

@media (max-width: 380px) {
  .picking .about { min-height: 5lh }
}

@media (max-height: 680px) and (min-width: 420px) {
  .week { grid-template-columns: repeat(5, 1fr) auto; gap: 4px }
  .week .weekend { grid-column: auto; padding-inline: 4px }
}

@media (max-height: 480px) {
  section { right: var(--edge); gap: 6px; width: 25.5rem; padding-block: 8px }
  #blurb b { display: inline }
  .picking .about { min-height: 3lh }
  h1 { font-size: 1.2rem }
  button.big { height: 42px; font-size: 1rem }
}

@media (max-height: 350px) {
  section { width: 34rem }
}
