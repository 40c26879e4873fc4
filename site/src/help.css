.help { width: 640px; line-height: 1.35 }
h3 { margin: 14px 0 0; font-size: 1.1rem; color: var(--brass) }
p { margin: 6px 0 }

.legend { margin: 10px 0; padding: 0; list-style: none }
.legend li { display: flex; align-items: center; gap: 12px; margin: 6px 0 }
.legend svg, .sample-dial { flex: none; width: 38px; height: 38px }

.sample-dial {
  display: grid;
  place-items: center;
  border: 3px solid var(--brass);
  border-radius: 50%;
  color: var(--ink);
  background: var(--paper);
  font-weight: bold;
}

.keys { display: grid; grid-template-columns: 1fr 1fr; column-gap: 28px; font-size: 0.9rem }

@media (max-width: 640px) {
  .keys { grid-template-columns: 1fr }
}

/* A phone has no keys, but a narrow window may only have been zoomed in. */
@media (max-width: 640px) and (pointer: coarse) {
  .keyboard { display: none }
}
