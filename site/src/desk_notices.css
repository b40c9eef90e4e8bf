.notices { gap: .75rem }
.notices:not(:has(p)) { display: none }
.notices > p { max-width: none }
