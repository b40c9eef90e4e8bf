/* The button's padding hangs outside its cell, so that its words line up with the heading. */
.week {
  height: auto; padding: .25rem .5rem; margin-block: -.25rem; margin-inline-start: -.5rem;
  white-space: normal; text-align: start;
}

/* An address has no spaces to break at. */
.details { display: flex; flex-wrap: wrap; gap: .25rem .5rem; align-items: center; overflow-wrap: anywhere }
