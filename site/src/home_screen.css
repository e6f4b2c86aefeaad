.welcome { display: grid; gap: .75rem; margin-bottom: 1rem; padding: clamp(1.5rem, 4vw, 3rem); border-radius: 1rem; background: linear-gradient(135deg, #10382e, #1d5c4a); color: #dcebe4 }
.welcome .eyebrow, .welcome :global(svg) { color: #f0c08f }
.welcome h1 { font-size: clamp(1.9rem, 4vw, 2.9rem); color: white }
.welcome ul { display: grid; grid-template-columns: repeat(auto-fit, minmax(14rem, 1fr)); gap: 1.25rem 2.5rem; margin-top: 1.25rem; padding: 0; list-style: none }
.welcome li { display: grid; gap: .3rem; align-content: start; margin: 0 }
.welcome strong { color: white }

.cards { display: grid; grid-template-columns: repeat(auto-fill, minmax(min(19rem, 100%), 1fr)); gap: 1rem; padding: 0; list-style: none }
.cards > li { display: flex; flex-direction: column; margin: 0 }
.cards .row { margin-top: auto }
.clamped { display: -webkit-box; overflow: hidden; -webkit-box-orient: vertical; -webkit-line-clamp: 3 }
