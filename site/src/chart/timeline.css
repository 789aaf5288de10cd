figure { margin: 0; print-color-adjust: exact }
header { flex-wrap: wrap; row-gap: 0.2rem; padding-block: 0.4rem }

#plot { position: relative; margin-block: 2rem 1.8rem; border-block: 1px solid var(--ink) }
