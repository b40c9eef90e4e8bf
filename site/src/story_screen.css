h1, h3, .step { overflow-wrap: anywhere }
h1 > span { font-weight: 400 }
hgroup > .row { margin-top: .5rem; gap: .5rem 1rem }

.steps, .line { margin: 0; padding: 0; list-style: none }
.step {
  position: relative; display: grid; gap: .25rem; margin: 0; margin-inline-start: .4rem;
  padding-block: 0 1.75rem; padding-inline: 1.5rem 0;
}
.step::before, .step:not(:last-child)::after { content: ""; position: absolute; top: .35rem }
.step::before {
  z-index: 1; inset-inline-start: -5px; width: 12px; height: 12px; border-radius: 50%;
  border: 2px solid var(--primary); background: var(--background);
}
.step::after { inset-inline-start: 0; width: 2px; height: 100%; background: var(--border) }
.step:last-child::before { background: var(--primary) }
.step > .row { align-items: baseline }
.step p { margin: 0; white-space: pre-line }
.line { display: flex; flex-wrap: wrap; gap: .375rem; margin-top: .25rem }
.line > li { margin: 0 }
.shares > li, .ruled-out li { align-items: center }
.ruled-out { margin-bottom: 1rem; gap: .5rem }
.alert { max-width: none }
