.playbill { width: 600px }
.room { margin-top: 14px }
.room h3 { display: flex; align-items: baseline; justify-content: space-between; margin: 0; font-size: 1.15rem }
.room p { margin: 0 0 8px; font-size: 0.9rem; font-style: italic; color: var(--faded-paper) }
.score { font-size: 0.85rem; font-weight: normal }
.tickets { display: grid; grid-template-columns: repeat(10, 1fr); gap: 7px }

.ticket {
  padding: 7px 0;
  border: 1px solid var(--dull-brass);
  border-radius: 5px;
  color: var(--paper);
  text-align: center;
  text-decoration: none;
}

.ticket:hover { filter: brightness(1.2); border-color: var(--paper) }
.begun { background: linear-gradient(135deg, #0000 70%, var(--brass) 70%) }
.solved { color: var(--ink); background: var(--brass); font-weight: bold }
.ticket[aria-current] { box-shadow: 0 0 0 2px var(--spark) }

@media (max-width: 520px) {
  .tickets { grid-template-columns: repeat(5, 1fr) }
}
