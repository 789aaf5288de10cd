header { display: grid; grid-template-columns: minmax(0, 1fr) 12.5rem; gap: 0.4rem 1.5rem; margin-bottom: 1rem }
h1 { align-self: end; margin: 0; font: 700 clamp(2rem, 5vw, 3.4rem) / 1 var(--font-serif) }
.prose { color: var(--soft-ink); font-size: 1.15rem }
cite { color: var(--ink); font-style: normal }

.picture { grid-area: 1 / 2 / 3; align-self: end }
.picture :global(svg) { display: block; width: 100% }

@media (max-width: 36rem) {
  header { grid-template-columns: minmax(0, 1fr) 8rem; column-gap: 1rem }
  .picture { grid-row: 1 }
  .prose { grid-column: 1 / -1; font-size: 1.05rem }
}
