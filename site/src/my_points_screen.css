section { padding-top: .5rem; border: 0 }
h2 a { color: inherit; text-decoration: none }
h2 a:hover { text-decoration: underline }
