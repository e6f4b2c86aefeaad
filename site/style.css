@import "stet/look";

/* A deep pounamu green on warm paper. Ochre is kept for people's own words. */
@palette { color: #1d5c4a; gray: warm }

:root {
  --font-size: 16px;
  --font-serif: "Iowan Old Style", Charter, "Palatino Linotype", Georgia, "Liberation Serif", serif;
  --font-heading: var(--font-serif);
  --voice: light-dark(#94400f, #f0b585);
  --voice-wash: light-dark(#fbeedd, #3a2a1a);
}

main { overflow-wrap: break-word }
h1 { font-size: 2.1rem }
h2 { font-family: var(--font-serif); font-size: 1.6rem }
h3 { font-size: 1.15rem }
textarea { min-height: 6rem }

/* The look spaces an article as prose, but these are cards that have gaps of their own. */
article.card > *, article.card .stack > *, .eyebrow + h1 { margin-block: 0 }

.shell nav .badge { background: var(--voice); color: var(--background); font-weight: 600 }
.account-link { display: flex; align-items: center; gap: .5rem; color: inherit; text-decoration: none }
.field { display: grid; gap: .3rem; align-content: start }
.account-picker input { width: 100% }
.reading { --gap: 1.5rem; width: 100%; max-width: 46rem; margin-inline: auto }
.eyebrow { font: 600 .78rem/1.4 var(--font-sans); letter-spacing: .07em; text-transform: uppercase; color: var(--muted-foreground) }
.prose { font: 1.15rem/1.55 var(--font-serif); white-space: pre-line }
.voice { padding-inline-start: .9rem; border-inline-start: 3px solid var(--voice) }
.paper { padding: clamp(1.1rem, 3vw, 2rem); border-top: 4px solid var(--primary) }
.request { border-color: var(--voice); background: var(--voice-wash) }
.invitation { max-width: none }
.invitation .columns { --gap: 1rem; --column-width: 14rem }

/* Approve, and the button that accepts any question, are right of the middle. Decline and Invite
   don't ask, so they keep to the left, where a second press on one of those can't land. */
form > footer.keep-left { justify-content: start }
form > footer.keep-left > button { flex: none }

.sorting-bar { position: sticky; top: calc(var(--look-bars) + .5rem); z-index: 3; padding-block: .6rem }
@media (width < 34rem) { .sorting-bar > p { flex-basis: 100% } }
.with-aside { display: grid; gap: 1.5rem; align-items: start }
@media (width > 56rem) { .with-aside { grid-template-columns: minmax(0, 7fr) minmax(0, 5fr) } }
@media print { .screen-only { display: none } }

/* Signing in */
.sign-in { width: 100%; max-width: 24rem; margin-inline: auto }
.signed-out { visibility: hidden }
.sign-in-again { width: 26rem; border: 0; background: none; box-shadow: none }
.sign-in-again[open] { display: grid; gap: 1rem }
.sign-in-again > .row { order: -1 }
.sign-in-again::backdrop { background: var(--background) }
fieldset[name=code] { display: contents }
