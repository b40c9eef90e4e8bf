.change { flex-wrap: wrap }
.about { flex: 1 1 14rem; min-width: 0 }
.about > small { white-space: normal; overflow-wrap: anywhere }
.title { color: inherit; font-weight: 600; text-decoration: none; overflow-wrap: anywhere }
.title:hover { text-decoration: underline }
.stats { grid-template-columns: repeat(4, 1fr); column-gap: 1.5rem }

/* On a wide screen the form is beside the lists, so there's no need to jump to it. */
@media (width >= 72rem) { .to-form { display: none } }

@media (width < 40rem) {
  .stats { grid-template-columns: repeat(2, 1fr); gap: .75rem; font-size: .8rem }
  .stats dt + dd { font-size: 1.2rem }
  .stats dd + dd { display: none }
}
