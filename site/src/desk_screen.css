.change { flex-wrap: wrap }
.about { flex: 1 1 14rem; min-width: 0 }
.title { color: inherit; font-weight: 600; text-decoration: none; overflow-wrap: anywhere }
.title:hover { text-decoration: underline }
