.tick, .today { position: absolute; inset-block: 0; color: var(--soft-ink); font-size: 0.75rem }
.tick { top: -0.3rem; border-left: 1px solid color-mix(in srgb, var(--rule) 60%, transparent) }
.tick span, .today span { position: absolute; translate: -50%; white-space: nowrap }
.tick span { bottom: 100% }
.tick.year { border-color: var(--rule); color: var(--ink); font-weight: 700 }
.today { bottom: -0.3rem; border-left: 1px dotted color-mix(in srgb, var(--soft-ink) 60%, transparent) }
.today span { top: 100% }

.caption { position: relative; display: flex }
.caption p { flex: none; max-width: 100%; margin: 0 0 0.15rem; font-size: 0.8rem; line-height: 1.3; overflow-wrap: anywhere }

/* A row sets --mark to the color of its bar. */
.bar, .swatch { border: 1px solid var(--mark, var(--ink)); background: var(--hollow, var(--paper)) }
.bar { position: absolute; inset-block: 0; min-width: 3px }
.solid { background: var(--mark, var(--ink)) }

/* A bar that goes on past the edge of the chart fades out there. */
.cut-start { --fade-start: 1.5rem }
.cut-end { --fade-end: 1.5rem }
.cut-start, .cut-end {
  mask: linear-gradient(90deg, #0002, #000 var(--fade-start, 0px) calc(100% - var(--fade-end, 0px)), #0002);
}

.band { position: absolute; inset-block: 0; min-width: 3px }
.requested { border-inline: 1px solid color-mix(in srgb, var(--red) 25%, transparent); background: var(--wash) }
.band.clash { inset-block: -2px }
.clash {
  border: 1px solid var(--red);
  background: repeating-linear-gradient(-45deg, var(--red) 0 3px, var(--paper) 3px 4.25px);
}

.note { position: relative; margin-block: 0; padding-top: 0.25rem; font: italic 1rem / 1.15 var(--font-serif) }
.note::before { content: ""; position: absolute; top: 0; width: 0.7rem; height: 0.9rem; border-bottom: 1px solid }
.rightward { padding-left: 1rem }
.rightward::before { left: 0; border-left: 1px solid; border-bottom-left-radius: 0.5rem }
.leftward { padding-right: 1rem; text-align: right }
.leftward::before { right: 0; border-right: 1px solid; border-bottom-right-radius: 0.5rem }

.legend { display: flex; flex-wrap: wrap; gap: 0.1rem 1rem; margin: 0; padding: 0; list-style: none }
.legend li { display: flex; align-items: center; gap: 0.35rem; margin: 0; color: var(--soft-ink); font-size: 0.75rem }
.swatch { width: 1.3rem; height: 0.6rem }
