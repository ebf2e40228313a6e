.drag-layer { position: fixed; z-index: 10; inset: 0; overflow: hidden; pointer-events: none }
.zone, .caret, .held { position: absolute }
.zone { display: grid; place-items: center }
.zone[data-position="in"] { place-items: end }

.zone span {
  min-width: 2.4rem;
  padding: 2px 7px;
  border: 2px solid var(--rose);
  border-radius: 999px;
  background: #fff;
  color: #a52547;
  font: italic 700 1rem / 1.3 var(--font-heading);
  text-align: center;
  transition: scale 0.1s;
}

.chosen span { scale: 1.2; background: #c2365a; color: #fff }
.caret { width: 5px; border-radius: 3px; background: var(--rose); translate: -50% }

/* The piece hangs to one side of the pointer, so that it doesn't hide the label that's chosen. */
.held { --unit: 46px; display: grid; justify-items: start; gap: 4px; width: max-content; translate: 22px -85%; rotate: 5deg; filter: drop-shadow(0 5px 5px #0005) }
.held span { padding: 1px 7px; border-radius: 6px; background: var(--ink); color: #fff; font-size: 0.8rem }
