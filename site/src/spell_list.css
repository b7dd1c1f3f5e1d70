.spells { display: grid; gap: 0.5rem; padding: 0; list-style: none }
li { display: flex; gap: 1rem; margin: 0; padding: 0.8rem 1rem; border: 1px solid var(--border); border-radius: 10px }
li > div { display: flex; flex: 1; flex-wrap: wrap; align-items: start; gap: 0.5rem; min-width: 0 }
li p { margin: 0; --gap: 0.4rem }
.facts { flex: 1 1 16rem; overflow-wrap: anywhere }
.length { flex: 0 0 4.2rem; font-size: 1.1rem; line-height: 1.25 }
.period { font-weight: 600 }
.withdrawn :is(.length, .period) { color: var(--muted-foreground); text-decoration: line-through }
.unsigned { border-color: var(--held); background: color-mix(in oklab, var(--held) 7%, transparent) }
