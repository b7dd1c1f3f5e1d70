.drain { margin: 0; font-size: 0.78rem }
.large { font-size: 0.9rem }

.plot { position: relative; height: 4.5rem }
.large .plot { height: 12rem }
svg { position: absolute; inset: 0; width: 100%; height: 100%; overflow: visible }
polygon { fill: var(--level); opacity: 0.15 }
polyline { fill: none; stroke-width: 2; stroke-linejoin: round; vector-effect: non-scaling-stroke }
.current { stroke: var(--level) }
.signed { stroke: var(--held); stroke-width: 1.5; stroke-dasharray: 5 4 }
.tip {
  position: absolute;
  right: 0;
  width: 9px;
  height: 9px;
  translate: 50% -50%;
  border-radius: 50%;
  background: var(--level);
  box-shadow: 0 0 10px var(--level);
}

.mark { position: absolute; inset-inline: 0; border-top: 1px dotted color-mix(in oklab, currentColor 45%, transparent) }
.mark span { position: absolute; bottom: 2px; left: 0.5rem; font-size: 0.75rem }
.amber { color: var(--amber) }
.limit { color: var(--destructive); border-top-style: solid }

.bars { display: grid; grid-template-columns: 100%; gap: 3px; margin-top: 0.6rem }
.bars div { grid-column: 1; min-width: 3px; height: 6px; border-radius: 3px; background: var(--level); print-color-adjust: exact }

/* Labels wrap, and are never cut short. */
.stretches { display: flex; flex-wrap: wrap; row-gap: 0.5rem; margin: 0.5rem 0 0; padding: 0; list-style: none }
.stretches li { flex: 1 1 0; min-width: 0; margin: 0; padding-inline: 0.5rem 0.2rem; border-inline-start: 1px solid var(--input); line-height: 1.35 }
.stretches span { display: block }
.stretches span:not(.spent) { overflow-wrap: anywhere }

/* If there isn't room for each label under its stretch, this basis is huge, and they become a list. */
.large .stretches li { flex-basis: calc((var(--count) * 5.5rem - 100%) * 9999) }

.spent { color: var(--level); font-weight: 600 }
.spent.nothing { color: var(--muted-foreground); font-weight: 400 }
