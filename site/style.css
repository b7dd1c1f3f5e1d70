@import "stet/look";

/* The build works out the page's colors from this one. `stet doc PAGE-PARTS.look` has the other settings, and the classes. */
@palette { color: #38bdf8; gray: cool }

.sign-in { width: 100%; max-width: 24rem; margin-inline: auto }
.signed-out { visibility: hidden }
.sign-in-again { width: 26rem; border: 0; background: none; box-shadow: none }
.sign-in-again[open] { display: grid; gap: 1rem }
.sign-in-again > .row { order: -1 }
.sign-in-again::backdrop { background: var(--background) }
fieldset[name=code] { display: contents }

/* The control room is made to fill a wall screen. */
.shell > main { max-width: 120rem }
.shell main section { border-top: 1px solid var(--border) }

.doorway { padding-block-start: 12vh; text-align: center }
.doorway :is(form, .card) { text-align: start }
.doorway .wordmark { display: flex; justify-content: center; align-items: center; gap: 0.6rem; font-size: 1.75rem; font-weight: 650; color: var(--foreground) }
.wordmark svg { width: 2rem; height: 2rem; color: var(--primary-text) }

.me { display: flex; align-items: center; gap: 0.6rem; color: inherit; text-decoration: none; line-height: 1.2 }
.me small { display: block; color: var(--muted-foreground) }

/* Two fields side by side, where there's room. */
.pair { display: grid; grid-template-columns: repeat(auto-fit, minmax(13rem, 1fr)); gap: 1rem; align-items: start }

/* Amber and red are kept for the allowance, and violet for what has changed since a signature. */
:root {
  --amber: light-dark(#a15c00, #ffb224);
  --held: light-dark(#6d28d9, #c4a7ff);
  --held-soft: color-mix(in oklab, var(--held) 14%, transparent);
}
.level-ample { --level: var(--primary-text) }
.level-nearly_spent { --level: var(--amber) }
.level-exceeded { --level: var(--destructive) }

.time-left { color: var(--level); white-space: nowrap; line-height: 1.15 }
.time-left strong { font-size: var(--figure-size, 1.5rem); font-variant-numeric: tabular-nums }

.badge.held { color: var(--held); background: var(--held-soft) }
.badge.running { color: var(--background); background: var(--foreground) }
.badge.running::before { content: ""; width: 0.5em; height: 0.5em; border-radius: 50%; background: #e5484d }
@media (prefers-reduced-motion: no-preference) {
  .badge.running::before { animation: pulse 1.6s ease-in-out infinite }
}
@keyframes pulse { 50% { opacity: 0.2 } }

.sample-offer { width: 100%; max-width: 34rem; margin-inline: auto }
