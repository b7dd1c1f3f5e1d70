.allowance { display: flex; flex-wrap: wrap; gap: 1.5rem 2.5rem; --figure-size: 2.4rem }
.readout { display: grid; flex: 1 1 14rem; align-content: start; gap: 0.8rem }
.readout :global(p) { margin: 0; --gap: 0.4rem }
.chart { flex: 6 1 24rem; min-width: 0 }
.chart small { display: block; margin-top: 0.6rem; color: var(--held) }

.sums { display: grid; grid-template-columns: 1fr auto; gap: 0.4rem 0; margin: 0.4rem 0 0 }
.sums > * { margin: 0; font-size: 1em }
dt { color: var(--muted-foreground) }
dd { text-align: end; font-variant-numeric: tabular-nums }
.sums > :last-of-type { padding-top: 0.4rem; border-top: 1px solid var(--border); font-weight: 600; color: inherit }
