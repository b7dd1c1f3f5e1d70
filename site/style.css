@import "stet/look";

/* The build works out the page's colors from this one. `stet doc PAGE-PARTS.look` has the other settings, and the classes. */
@palette { color: #38bdf8; gray: cool }

.sign-in { width: 100%; max-width: 24rem; margin-inline: auto }
.signed-out { visibility: hidden }
.sign-in-again { width: 26rem; border: 0; background: none; box-shadow: none }
.sign-in-again[open] { display: grid; gap: 1rem }
.sign-in-again > .row { order: -1 }
.sign-in-again::backdrop { background: var(--background) }
fieldset[name=code] { display: contents }

.doorway { padding-block-start: 12vh; text-align: center }
.doorway :is(form, .card) { text-align: start }
.doorway .wordmark { display: flex; justify-content: center; align-items: center; gap: 0.6rem; font-size: 1.75rem; font-weight: 650; color: var(--foreground) }
.wordmark svg { width: 2rem; height: 2rem; color: var(--primary-text) }

.me { display: flex; align-items: center; gap: 0.6rem; color: inherit; text-decoration: none; line-height: 1.2 }
.me small { display: block; color: var(--muted-foreground) }

/* Two fields side by side, where there's room. */
.pair { display: grid; grid-template-columns: repeat(auto-fit, minmax(13rem, 1fr)); gap: 1rem; align-items: start }
