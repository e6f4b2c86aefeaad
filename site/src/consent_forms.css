form { flex: 1 1 17rem; max-width: none; grid-template-rows: auto 1fr auto }
form :global(textarea) { min-height: 4rem }
footer > button { flex: none }
