@import "stet/look";

/* Ink blue on warm paper, with a book's type for the headings and for the handbook's own text. */
@palette { color: #28518f; gray: warm }

:root {
  --font-book: "Iowan Old Style", Charter, "Bitstream Charter", Cambria, Georgia, serif;
  --font-heading: var(--font-book);
}

.me { flex-wrap: nowrap; justify-content: space-between }
.me > a { display: flex; align-items: center; gap: .5rem; min-width: 0; color: inherit; text-decoration: none }
.me .wide-only { overflow: hidden; text-overflow: ellipsis; white-space: nowrap }
.short-form { max-width: 28rem }

.doorway { max-width: 28rem; padding-top: 10vh }
.doorway > hgroup { display: grid; justify-items: center; gap: .25rem }
.doorway > hgroup svg { width: 3rem; height: 3rem; color: var(--primary-text) }
.doorway .wordmark { font: 600 2rem var(--font-book); color: var(--foreground) }

.sign-in { width: 100%; max-width: 24rem; margin-inline: auto }
.signed-out { visibility: hidden }
.sign-in-again { width: 26rem; border: 0; background: none; box-shadow: none }
.sign-in-again[open] { display: grid; gap: 1rem }
.sign-in-again > .row { order: -1 }
.sign-in-again::backdrop { background: var(--background) }
fieldset[name=code] { display: contents }

.back { display: inline-flex; align-items: center; gap: .25rem; font-size: .875rem; text-decoration: none }
.topic-name { display: grid; flex: 1; min-width: 0 }
.topic-name > a { color: inherit; font-weight: 600; text-decoration: none; overflow-wrap: anywhere }
.topic-name > a:hover { text-decoration: underline }
