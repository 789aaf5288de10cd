.request-lane { --mark: var(--red); position: relative; min-height: 3.7rem; padding-block: 0.6rem 0.7rem; color: var(--red) }
.waiting { margin: 0.55rem 0 0; text-align: center }
.waiting, em { font: italic 1rem / 1.2 var(--font-serif) }

.request { --hollow: color-mix(in srgb, var(--red) 16%, var(--paper)) }
.request strong { margin-right: 0.2rem }
.track { position: relative; height: 1.2rem }

.offer { margin-top: 0.4rem }
.offer .track { height: 0.7rem }
.offer :global(.bar) { border-style: dashed }
