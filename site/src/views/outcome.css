.refused { border-color: var(--red); color: var(--red) }
h3.kicker { margin-block: 1.25rem 0.35rem }

dl { display: block; margin: 0 }
dl > div { display: flex; align-items: baseline; justify-content: space-between; gap: 1rem }
dt, dd { margin: 0; color: var(--ink) }
dd { font-variant-numeric: lining-nums tabular-nums }

.fee-line { padding-block: 0.35rem; border-top: 1px solid var(--rule); font-size: 0.87rem }
.fee-line dt { font-weight: 400 }
.fee-line .hint { margin-inline-start: 0.25rem }
.total { padding-top: 0.4rem; border-top: 1px solid var(--ink) }
.total dt { font: 700 1.1rem var(--font-serif) }
.total + .balance { margin-top: 0.4rem }
.balance:last-child > * { font-weight: 700 }
.figure { margin: 0; font: 700 2.1rem / 1.15 var(--font-serif); font-variant-numeric: lining-nums }

.agreed { display: flex; align-items: center; justify-content: space-between; gap: 1rem; margin-top: 0.9rem }
.agreed label { margin: 0; font-size: 0.87rem; font-weight: 600 }
.agreed input { width: 9rem; text-align: end; font-variant-numeric: lining-nums tabular-nums }
#fee-mistake { margin-top: 0.3rem }

.clash-reason { margin-bottom: 0.5rem }
.past, #fee-mistake { color: var(--red); font-weight: 700 }
.sooner { margin-top: 1.25rem }
.actions { display: flex; flex-wrap: wrap; gap: 0.5rem; margin-top: 0.9rem }
