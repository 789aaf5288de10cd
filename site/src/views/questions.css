form { display: grid; gap: 0.8rem }

.choices { display: grid; gap: 0.4rem }

.choice {
  display: flex;
  align-items: baseline;
  justify-content: space-between;
  gap: 0.75rem;
  padding: 0.75rem 0.8rem;
}

.choice .hint { text-align: end }

.choice, .length { border: 1px solid var(--rule); background: var(--card); cursor: pointer }
.choice:hover, .length:hover { border-color: var(--ink) }
.choice[aria-pressed="true"], .length[aria-pressed="true"] { border-color: var(--red); background: var(--wash) }

.pairs { display: grid; grid-template-columns: repeat(2, minmax(0, 1fr)); gap: 0.6rem }
.pairs label { margin: 0; font-size: 0.87rem }
.worldwide { grid-column: 1 / -1; width: auto; padding-top: 0.6rem; border-top: 1px solid var(--rule) }

.lengths { display: flex; flex-wrap: wrap; gap: 0.25rem }
.length { flex: 1 1 auto; width: auto; padding: 0.4rem 0.25rem; font-size: 0.78rem; text-align: center }

.continue { display: flex; align-items: center; justify-content: space-between; gap: 1rem }
.continue button { flex: none }
.mistake { color: var(--red) }
