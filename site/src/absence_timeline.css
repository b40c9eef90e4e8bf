.timeline { display: grid; grid-template-columns: max-content minmax(42rem, 1fr); overflow-x: auto }
.who {
  position: sticky; inset-inline-start: 0; z-index: 1; max-width: min(13rem, 32vw);
  padding-inline-end: 1rem; background: var(--background); white-space: nowrap;
}
.who > span:last-child { overflow: hidden; text-overflow: ellipsis }
.who, .days { border-bottom: 1px solid var(--border) }
.days { position: relative; display: grid; grid-template-columns: repeat(28, minmax(0, 1fr)) }
.lane { height: 2.75rem }
.date { display: grid; padding-block: .25rem; font-size: .8rem; text-align: center }
.date small { color: inherit; font-size: .7rem; opacity: .75 }
.weekend { background: color-mix(in oklab, var(--foreground) 4%, transparent) }
.today { background: color-mix(in oklab, var(--primary) 12%, transparent) }
.date.today { border-radius: .375rem .375rem 0 0; background: var(--primary); color: var(--primary-foreground) }
.absence-bar { position: absolute; inset: .7rem 2px; border-radius: 1rem; background: var(--away) }
.lane > :has(> .day-mark) { position: relative }
.day-mark { position: absolute; inset: 0 }
.fill-leave { background: var(--away) }
.fill-day-off {
  background: repeating-linear-gradient(
    135deg, color-mix(in oklab, var(--foreground) 30%, transparent) 0 1.5px, transparent 1.5px 5px
  );
}
.fill-paused { background: var(--primary) }
.day-mark.fill-paused { inset: .7rem 2px; border-radius: 3px }
