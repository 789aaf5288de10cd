.request-lane { --mark: var(--red); position: relative; min-height: 3.7rem; padding-block: 0.6rem 0.7rem; color: var(--red) }
.waiting { margin: 0.55rem 0 0; text-align: center }
.waiting, em { font: italic 1rem / 1.2 var(--font-serif) }

.request { --hollow: color-mix(in srgb, var(--red) 16%, var(--paper)) }
.request strong { margin-right: 0.2rem }
.track { position: relative; height: 1.2rem }

.request :global(.bar) { cursor: grab; touch-action: pan-y; user-select: none }
.request :global(.bar:active) { cursor: grabbing }

/* This draws the grip, and makes even a one-day bar wide enough to take hold of. */
.request :global(.bar::after) {
  content: "";
  position: absolute;
  inset: -0.6rem;
  background: repeating-linear-gradient(90deg, var(--grip, var(--red)) 0 1px, #0000 1px 3px) center / 7px 8px no-repeat;
}
.request :global(.solid) { --grip: var(--paper) }

.offer { margin-top: 0.4rem }
.offer .track { height: 0.7rem }
.offer :global(.bar) { border-style: dashed }
