.trials {
  display: grid;
  grid-template-columns: repeat(auto-fill, minmax(104px, 1fr));
  gap: 12px;
  margin: 0;
  padding: 0;
  list-style: none;
}

.trials li { margin: 0 }

.trial {
  position: relative;
  display: block;
  width: 100%;
  padding: 5px 8px 8px;
  border-radius: 5px;
  color: var(--ink);
  background: var(--card-paper);
  box-shadow: 0 3px 8px #0008;
  cursor: pointer;
  transition: background 0.2s, box-shadow 0.2s;
}

.trial:hover { background: var(--paper) }
.trial[aria-pressed="true"] { background: var(--chosen-paper); box-shadow: 0 0 0 3px var(--spark), 0 0 16px #5fd8ff80 }
.trial:focus-visible { outline: 2px solid var(--paper); outline-offset: 4px }

.heading { display: flex; align-items: baseline; justify-content: space-between; margin-bottom: 3px; font-size: 0.8rem; white-space: nowrap }
.standing { font-size: 0.72rem; font-style: italic; color: #5e4e3c }
.trial-explained .standing, .trial-contradicted .standing { padding: 0 4px; border-radius: 4px; color: white; font-style: normal }
.trial-explained .standing { background: #27703a }
.trial-contradicted .standing { background: var(--warning-red) }

.call {
  display: flex;
  flex-direction: column;
  align-items: center;
  justify-content: center;
  gap: 2px;
  width: 100%;
  height: 100%;
  min-height: 92px;
  padding: 8px 12px;
  border: 2px dashed var(--dull-brass);
  border-radius: 5px;
  color: var(--brass);
  font-size: 0.9rem;
  line-height: 1.15;
  text-align: center;
  white-space: normal;
  cursor: pointer;
}

.call:hover { border-color: var(--brass) }

/* On a phone the cards are one strip, which keeps them close to the stage. */
@media (max-width: 859px) {
  .trials { display: flex; margin: -6px -12px; padding: 8px 12px; overflow-x: auto }
  .trials li { flex: 0 0 108px }
}
