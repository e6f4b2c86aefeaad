.quotation-editor { width: 48rem }
.quotation-editor :global(textarea) { min-height: 3rem }
.words { display: flex; flex-wrap: wrap; gap: .25rem .1rem; padding: .6rem; border: 1px solid var(--input); border-radius: var(--radius); user-select: none }
.words button { width: auto; min-height: 0; padding: .15rem .2rem; border-radius: .2rem; font: 1.15rem var(--font-serif); color: var(--muted-foreground); text-decoration: line-through; overflow-wrap: anywhere }
.words button[aria-pressed=true] { background: var(--voice-wash); color: var(--voice); text-decoration: none }
.preview { --gap: .4rem; padding: 1rem; border-radius: var(--radius); background: var(--muted) }
