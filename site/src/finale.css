.finale { border-color: var(--brass); background: linear-gradient(#e6b4502e, var(--shade)); animation: arrive 0.5s }
.finale h3 { font-size: 1.6rem; font-style: italic }
.finale button { color: var(--paper); background: #e6b45030 }
.finale button:hover { background: #e6b45050 }
.purpose { margin: 10px 0 0; padding: 0; border: none }
.purpose summary { padding: 2px 0; color: var(--brass) }

@keyframes arrive { from { opacity: 0; transform: translateY(8px) } }
