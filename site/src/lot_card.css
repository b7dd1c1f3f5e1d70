.lot-card {
  position: relative;
  display: grid;
  grid-template-columns: minmax(0, 1fr);
  align-content: start;
  gap: 0.75rem;
  margin: 0;
  padding: 1rem 1.1rem;
  border: 1px solid var(--border);
  border-radius: 14px;
  background: var(--card);
}
.lot-card:is(:hover, :focus-within) { border-color: var(--level) }

/* Nearly spent lots glow, so that they can be picked out from across the room. */
.level-nearly_spent, .level-exceeded:not(.settled) {
  border-color: color-mix(in oklab, var(--level) 65%, transparent);
  background: color-mix(in oklab, var(--level) 6%, var(--card));
}
.level-nearly_spent { box-shadow: 0 0 2rem -0.3rem color-mix(in oklab, var(--level) 50%, transparent) }

header { display: flex; justify-content: space-between; gap: 1rem; overflow-wrap: anywhere }
h3 { font-size: 1.15rem }
h3 a { color: inherit; text-decoration: none }
h3 a::after { content: ""; position: absolute; inset: 0; z-index: 1 }
.figure { flex: none; text-align: end; --figure-size: 1.5rem }
small { color: var(--muted-foreground) }
footer { display: flex; flex-wrap: wrap; align-items: center; gap: 0.4rem }
footer small { color: var(--held) }
header :global(:is(h3, p)) { margin: 0 }
