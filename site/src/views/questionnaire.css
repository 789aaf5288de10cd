section { scroll-margin-top: 1rem }
.amending { margin-bottom: 0.6rem; padding: 0.5rem 0.75rem; border-inline-start: 2px solid var(--red); background: var(--wash) }

ol { margin: 0; padding: 0; list-style: none; counter-reset: step }

.step {
  display: grid;
  grid-template-columns: 1rem 4.6rem minmax(0, 1fr) auto;
  gap: 0.5rem;
  align-items: baseline;
  margin: 0;
  padding-block: 0.5rem;
  border-top: 1px solid var(--rule);
  font-size: 0.87rem;
}

.step::before {
  counter-increment: step;
  content: counter(step);
  color: var(--soft-ink);
  font: italic 1rem var(--font-serif);
}

.step.open { padding-block: 0.9rem 1.2rem }
.step.open::before { color: var(--red); font-size: 1.35rem }
.topic { color: var(--soft-ink) }
.fork { grid-column: 2 / -1 }
.answer { font-weight: 600 }

.asking { grid-column: 2 / -1; display: grid; gap: 0.75rem }
h3 { margin: 0; font: 700 1.35rem / 1.2 var(--font-serif) }

@media (prefers-reduced-motion: no-preference) {
  .asking { animation: arrive 0.25s ease-out }
}

@keyframes arrive { from { opacity: 0 } }
