.lane { position: relative; padding-block: 0.45rem 0.8rem; border-top: 1px solid var(--rule) }
header { display: flex; flex-wrap: wrap; align-items: baseline; gap: 0 0.6rem; min-height: 1.2rem }
header p { margin: 0; color: var(--soft-ink); font: italic 0.95rem / 1.1 var(--font-serif) }
ul { margin: 0; padding: 0; list-style: none }

.license { margin: 0.5rem 0 0 }
.license strong { margin-right: 0.2rem }
.track { position: relative; height: 0.7rem }

.ruled-out { --mark: color-mix(in srgb, var(--ink) 28%, var(--paper)); color: var(--soft-ink) }
.ruled-out strong { font-weight: 400 }
.clashing :global(.note) { color: var(--red); font-weight: 700 }
