/* The button's padding hangs outside its cell, so that its words line up with the heading. */
.week { padding-inline: .5rem; margin: -.25rem -.5rem }
