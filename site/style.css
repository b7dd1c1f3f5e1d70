@import "stet/look";

/* The build works out the page's colors from this one. `stet doc PAGE-PARTS.look` has the other settings, and the classes. */
@palette { color: #38bdf8; gray: cool }

.sign-in { width: 100%; max-width: 24rem; margin-inline: auto }
.signed-out { visibility: hidden }
.sign-in-again { width: 26rem; border: 0; background: none; box-shadow: none }
.sign-in-again[open] { display: grid; gap: 1rem }
.sign-in-again > .row { order: -1 }
.sign-in-again::backdrop { background: var(--background) }

/* The control room is made to fill a wall screen. */
.shell > main { max-width: 120rem }
@media (width >= 60rem) { .shell > header { padding-inline: max(2.5rem, (100% - 115rem) / 2) } }
.shell main section { border-top: 1px solid var(--border) }

.doorway { padding-block-start: 12vh }
.doorway hgroup { justify-items: center; margin-bottom: 1rem; text-align: center }
.doorway hgroup p { margin-inline: auto }
.doorway .wordmark { display: flex; justify-content: center; align-items: center; gap: 0.6rem; font-size: 1.75rem; font-weight: 650; color: var(--foreground) }
.wordmark svg { width: 2rem; height: 2rem; color: var(--primary-text) }

.me { display: flex; align-items: center; gap: 0.6rem; color: inherit; text-decoration: none; line-height: 1.2 }
.me small { display: block; color: var(--muted-foreground) }

/* A tablet's top bar has no room for five links with icons, and a name beside them. */
@media (48rem < width < 62rem) {
  .shell > header nav svg, .me > .wide-only { display: none }
}

/* Two fields side by side, where there's room. */
.pair { display: grid; grid-template-columns: repeat(auto-fit, minmax(13rem, 1fr)); gap: 1rem; align-items: start }

/* Amber and red are kept for the allowance, and violet for what has changed since a signature. */
:root {
  --amber: light-dark(#a15c00, #ffb224);
  --held: light-dark(#6d28d9, #c4a7ff);
  --held-soft: color-mix(in oklab, var(--held) 14%, transparent);
}
.level-ample { --level: var(--primary-text) }
.level-nearly_spent { --level: var(--amber) }
.level-exceeded { --level: var(--destructive) }

.time-left { color: var(--level); white-space: nowrap; line-height: 1.15 }
.time-left strong { font-size: var(--figure-size, 1em); font-variant-numeric: tabular-nums }

.badge.held { color: var(--held); background: var(--held-soft) }
.badge.running { color: var(--background); background: var(--foreground) }
.badge.running::before { content: ""; width: 0.5em; height: 0.5em; border-radius: 50%; background: #e5484d }
@media (prefers-reduced-motion: no-preference) {
  .badge.running::before { animation: pulse 1.6s ease-in-out infinite }
}
@keyframes pulse { 50% { opacity: 0.2 } }

.account-form { max-width: 28rem }
.sample-offer { width: 100%; max-width: 34rem; margin-inline: auto }

.lot-columns { display: grid; gap: 2rem 3rem; align-items: start }
.lot-columns > div { display: grid; gap: 2rem }
.lot-columns section { display: grid; gap: 0.8rem; padding-top: 1rem }
.lot-columns section > * { margin: 0 }
@media (width >= 60rem) { .lot-columns { grid-template-columns: minmax(0, 3fr) minmax(0, 2fr) } }

/* Where a lot stands, across the top of its screen. */
.banner {
  --tone: var(--muted-foreground);
  display: flex;
  flex-wrap: wrap;
  align-items: center;
  gap: 0.75rem 1rem;
  padding: 1rem 1.25rem;
  border: 1px solid color-mix(in oklab, var(--tone) 55%, transparent);
  border-radius: 12px;
  background: color-mix(in oklab, var(--tone) 9%, transparent);
}
.banner > svg { width: 1.75rem; height: 1.75rem; color: var(--tone) }
.banner > svg + div { flex: 1 1 15rem; overflow-wrap: anywhere }
.banner > div > :is(h2, p), .banner > p { margin: 0 }
.running-spell { --tone: var(--foreground) }
.standing-released { --tone: var(--success) }
.standing-back_on_hold { --tone: var(--held) }
.standing-rejected { --tone: var(--destructive) }
.unread { display: grid; flex-basis: 100%; justify-items: start; gap: 0.6rem; padding-top: 1rem; border-top: 1px solid var(--input) }
.unread h3 { margin: 0; color: var(--held) }

/* Old values beside new ones. */
.changes { display: grid; grid-template-columns: auto 1fr; gap: 0.1rem 0.8rem; margin: 0.4rem 0 0 }
.changes > * { margin: 0; font-size: 1em }
.changes :is(dt, del) { color: var(--muted-foreground); background: none }
.changes ins { font-weight: 600; text-decoration: none; color: inherit; background: none }

@media print {
  :root { color-scheme: light }
  main > header :is(button, .button) { display: none }
}

/* A question may quote a long place or cause. */
dialog :is(h2, p) { overflow-wrap: anywhere }

.spell-buttons { --gap: 0.3rem }
.overruled { min-width: 0; overflow-wrap: anywhere }
