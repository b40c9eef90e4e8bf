@import "stet/look";

/* The build works out the page's colors from this one. `stet doc PAGE-PARTS.look` has the other settings, and the classes. */
@palette { color: #4f46c8 }
:root {
  --share: light-dark(#4fbfae, #3aa595);
  --taken: light-dark(#4f46c8, #9a94f5);
  --excused: light-dark(#c2497d, #e88bb2);
  --away: light-dark(#eda93c, #c98a26);
}

.sign-in { width: 100%; max-width: 24rem; margin-inline: auto }
.signed-out { visibility: hidden }
.sign-in-again { width: 26rem; border: 0; background: none; box-shadow: none }
.sign-in-again[open] { display: grid; gap: 1rem }
.sign-in-again > .row { order: -1 }
.sign-in-again::backdrop { background: var(--background) }
fieldset[name=code] { display: contents }

.porch { max-width: 28rem; padding-top: 12vh }
.porch > hgroup { text-align: center }
.porch .wordmark {
  display: flex; gap: .5rem; align-items: center; justify-content: center;
  color: var(--primary-text); font-size: 1.6rem; font-weight: 700;
}

.columns.top { align-items: start }
.account-menu { max-width: 100%; height: auto; padding: .25rem .5rem }
.account-menu > .wide-only { overflow: hidden; text-overflow: ellipsis }
.person { display: inline-flex; gap: .5rem; align-items: center; min-width: 0 }
.pair { display: grid; gap: 1rem; grid-template-columns: repeat(auto-fit, minmax(9rem, 1fr)) }
.roomy { gap: 2rem }
.row.actions { flex: 0 1 auto; gap: .25rem; margin-inline-start: auto }
.plain-link, .withdrawal-hint { overflow-wrap: anywhere }

.with-aside { display: grid; gap: 2rem; grid-template-columns: minmax(0, 1fr); align-items: start }
@media (width >= 72rem) { .with-aside { grid-template-columns: minmax(0, 1fr) 21rem } }

/* A heavier change has a heavier color. */
.badge.size { min-width: 4rem; justify-content: center }
.size-small { color: var(--primary-text); background: color-mix(in oklab, var(--primary) 8%, transparent) }
.size-medium { color: var(--foreground); background: color-mix(in oklab, var(--primary) 30%, transparent) }
.size-large { color: var(--primary-foreground); background: var(--primary) }

/* The charts and their keys. */
.fill-share { background: var(--share) }
.fill-taken { background: var(--taken) }
.fill-excused { background: var(--excused) }
.fill-away { background: var(--away); opacity: .4 }
.key { display: inline-flex; gap: .375rem; align-items: center; font-size: .85rem }
.key > i { width: .75rem; height: .75rem; border-radius: 3px }
