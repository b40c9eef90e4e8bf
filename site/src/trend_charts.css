.trends { display: grid; gap: 1rem; grid-template-columns: repeat(auto-fill, minmax(17rem, 1fr)) }
figure {
  display: grid; gap: .5rem; margin: 0; padding: .875rem 1rem .625rem;
  border: 1px solid var(--border); border-radius: var(--radius);
}
figcaption {
  margin: 0; color: var(--foreground); font-size: inherit; font-weight: 600;
  overflow-wrap: anywhere;
}
svg { width: 100%; height: 7rem; overflow: visible; border-bottom: 1px solid var(--border) }
rect { fill: var(--away); opacity: .25 }
polyline { fill: none; stroke-linejoin: round; vector-effect: non-scaling-stroke }
.share-line { stroke: var(--share); stroke-width: 4 }
.work-line { stroke: var(--taken); stroke-width: 1.75 }
.excused-band { fill: var(--excused); opacity: .45 }
