figure { margin: 0; print-color-adjust: exact }
header { flex-wrap: wrap; padding-block: 0.4rem }
.headline { margin: 0; font: 700 1.6rem / 1.15 var(--font-serif); overflow-wrap: anywhere }

#plot { position: relative; margin-block: 2.3rem 1.8rem; border-block: 1px solid var(--ink) }
