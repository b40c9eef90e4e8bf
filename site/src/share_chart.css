.chart { display: grid; gap: 1rem; margin: 0; padding: 0; list-style: none }
.chart > li { display: flex; flex-wrap: wrap; gap: .375rem 1rem; align-items: center; margin: 0 }
.person { flex: 0 0 15rem; flex-wrap: wrap }
.name { overflow-wrap: anywhere }

/* The padding leaves room for the figure after the longest bar. */
.bars {
  display: grid; flex: 1 1 16rem; gap: 2px; padding-inline-end: 5.5rem;
  border-inline-start: 1px solid var(--border);
}
.measure { display: flex; align-items: center; min-width: 0; height: .95rem }
.bar { flex: none; height: 100% }
.bar:has(+ .figure) { border-start-end-radius: 4px; border-end-end-radius: 4px }
.figure { flex: none; margin-inline-start: .5rem; color: var(--muted-foreground); font-size: .8rem }
