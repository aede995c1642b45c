@import "stet/look";

@palette { color: #2f6444; gray: warm }

:root {
  --font-size: 1rem;
  --font-heading: "Iowan Old Style", "Palatino Linotype", Charter, "Bitstream Charter", Georgia, serif;
  --radius: .625rem;
}

main { overflow-wrap: anywhere }
h1 { font-size: 2rem }
h2 { font-family: var(--font-heading); font-size: 1.375rem }
blockquote { margin-inline: 0; padding-inline-start: .875rem; border-inline-start: 3px solid var(--border); white-space: pre-line }
.brand { font-family: var(--font-heading) }
.full-width, .alert { max-width: none }
.long-form { max-width: 48rem }

/* A screen's main column, with a narrower one that goes above it on a phone. */
.with-aside { display: grid; gap: 1.5rem; grid-template-columns: minmax(0, 1fr); align-items: start }
.with-aside > aside button { width: 100% }
@media (min-width: 60rem) {
  .with-aside { grid-template-columns: minmax(0, 1fr) 20rem }
  .with-aside > aside { grid-area: 1 / 2 }
  .with-aside > .pinned { position: sticky; top: 5rem }
}

.due { display: block; color: var(--muted-foreground) }
.due.overdue { color: var(--destructive); font-weight: 700 }

.beside-drawing { display: grid; gap: 1rem 1.5rem; grid-template-columns: repeat(auto-fit, minmax(min(15rem, 100%), 1fr)); align-items: start }

.measures { display: flex; flex-wrap: wrap; gap: .5rem 2rem; margin: 0 }
.measures > div { display: block }
.measures dt { color: var(--muted-foreground); font-size: .875rem }
.measures dd { margin: 0; font-size: 1.375rem; font-weight: 600 }

/* A confirmation's warnings are paragraphs of one text, which may quote long comments. */
[role=alertdialog] p { max-height: 55dvh; overflow-y: auto; overflow-wrap: anywhere; white-space: pre-line }

/* A record is printed by itself. */
@media print {
  .shell:has(.record) > header, main:has(> .record) > :not(.record) { display: none }
}

.sign-in { width: 100%; max-width: 24rem; margin-inline: auto }
.signed-out { visibility: hidden }
.sign-in-again { width: 26rem; border: 0; background: none; box-shadow: none }
.sign-in-again[open] { display: grid; gap: 1rem }
.sign-in-again > .row { order: -1 }
.sign-in-again::backdrop { background: var(--background) }
fieldset[name=code] { display: contents }
