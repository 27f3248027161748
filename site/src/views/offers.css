.scatter { display: block; width: 100% }
text { fill: var(--faint); font-size: 11px }
.grid { stroke: #ffffff14 }
.other { fill: var(--data); opacity: 0.3 }
polyline { fill: none; stroke: var(--data); opacity: 0.6 }

/* The clear stroke makes a dot easier to hit. */
.best { fill: var(--data); stroke: #0000; stroke-width: 10; cursor: pointer }
.best:hover { fill: #fff }
.draft { fill: none; stroke: #fff; stroke-width: 2; pointer-events: none; transition: cx 0.4s, cy 0.4s }

.note { margin: 0.3rem 0 0.5rem; color: var(--faint); font-size: 0.85rem }

.offers { margin: 0 -0.5rem; padding: 0; list-style: none }
.offers li { margin: 0 }

.offers button {
  display: grid;
  grid-template-columns: 4.2rem 6.2rem 1fr;
  gap: 0.5rem;
  align-items: center;
  width: 100%;
  padding: 0.2rem 0.5rem;
  border-radius: 6px;
  font-size: 0.9rem;
  text-align: end;
}

.offers button:hover { background: #ffffff12 }
.offers [aria-pressed="true"] { box-shadow: inset 0 0 0 1px #fff }

.rate { padding-inline-end: 0.8rem }

.tip { display: inline-flex; align-items: center; gap: 0.45rem; justify-self: start; color: var(--heat); font-size: 0.9rem }

@media (width < 44rem) {
  .offers button { grid-template-columns: 3.8rem 5rem 1fr; gap: 0.2rem; padding-block: 0.45rem; font-size: 0.8rem }
  text { font-size: 14px }
}
