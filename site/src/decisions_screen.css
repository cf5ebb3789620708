input[type=search] { width: 16rem; max-width: 100% }
.record h2 { font-size: 1.15rem; overflow-wrap: anywhere }
.record h2 a { color: inherit; text-decoration: none }
.record h2 a:hover { text-decoration: underline }
