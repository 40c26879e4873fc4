.marquee { display: flex; align-items: center; gap: 6px; padding-bottom: 10px; border-bottom: 3px double var(--dull-brass) }

h1 {
  flex: 1;
  margin: 0;
  font-size: clamp(1.1rem, 4.6vw, 1.9rem);
  font-variant: small-caps;
  letter-spacing: 0.04em;
  color: var(--brass);
}

.marquee button { color: var(--paper) }

@media (max-width: 520px) {
  .marquee { gap: 0; padding-bottom: 2px }
  .marquee button { width: 38px; min-width: 0; padding: 0 }
  h1 { letter-spacing: 0 }
}
