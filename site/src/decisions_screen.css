input[type=search] { flex: 0 1 18rem }
.record h2 { font-size: 1.15rem; overflow-wrap: anywhere }
.record h2 a { color: inherit; text-decoration: none }
.record h2 a:hover { text-decoration: underline }
