@import "stet/look";

/* Ink blue on warm paper, with a book's type for the headings and for the handbook's own text. */
@palette { color: #28518f; gray: warm }

:root {
  --font-book: "Iowan Old Style", Charter, "Bitstream Charter", Cambria, Georgia, serif;
  --font-heading: var(--font-book);
}

.me { flex-wrap: nowrap; justify-content: space-between }
.me > a { display: flex; align-items: center; gap: .5rem; min-width: 0; color: inherit; text-decoration: none }
.me .wide-only { overflow: hidden; text-overflow: ellipsis; white-space: nowrap }
.short-form { max-width: 28rem }

.doorway { max-width: 28rem; padding-top: 10vh }
.doorway > hgroup { display: grid; justify-items: center; gap: .25rem }
.doorway > hgroup svg { width: 3rem; height: 3rem; color: var(--primary-text) }
.doorway > .muted { text-align: center }
.doorway .wordmark { font: 600 2rem var(--font-book); color: var(--foreground) }

.sign-in { width: 100%; max-width: 24rem; margin-inline: auto }
.signed-out { visibility: hidden }
.sign-in-again { width: 26rem; border: 0; background: none; box-shadow: none }
.sign-in-again[open] { display: grid; gap: 1rem }
.sign-in-again > .row { order: -1 }
.sign-in-again::backdrop { background: var(--background) }

.back { display: inline-flex; align-items: center; gap: .25rem; font-size: .875rem; text-decoration: none }
.topic-name { display: grid; flex: 1; min-width: 0 }
.topic-name > a { color: inherit; font-weight: 600; text-decoration: none; overflow-wrap: anywhere }
.topic-name > a:hover { text-decoration: underline }

/* The handbook's own text. */
.prose { font: 1.0625rem/1.6 var(--font-book); overflow-wrap: anywhere }
.prose > * { margin: 0 }
.prose > * + * { margin-top: .75em }
.prose ul { padding: 0; list-style: disc }
.prose li { margin-inline-start: 1.25em }

.audience { display: flex; flex-wrap: wrap; gap: .25rem 1rem; margin: 0; padding: 0; list-style: none; font-size: .875rem }
h1 + .audience { margin-top: .5rem; color: var(--muted-foreground) }
.audience li { display: flex; gap: .35rem }
.audience svg { flex: none; margin-top: .2em; color: var(--muted-foreground) }

/* Passages are told apart by cool colors, which leaves red and amber for problems. */
.tint-0 { --hue: 255 }
.tint-1 { --hue: 160 }
.tint-2 { --hue: 305 }
.tint-3 { --hue: 210 }
.tint-4 { --hue: 125 }
[class*="tint-"] {
  background: light-dark(oklch(91% .055 var(--hue)), oklch(36% .07 var(--hue)));
  color: light-dark(oklch(34% .09 var(--hue)), oklch(93% .04 var(--hue)));
}
.letter { display: inline-grid; flex: none; place-items: center; min-width: 1.75rem; height: 1.75rem; border-radius: .4rem; font-weight: 700 }

.card-grid { display: grid; grid-template-columns: repeat(auto-fill, minmax(min(26rem, 100%), 1fr)); gap: 1rem }
.passage { display: grid; align-content: start; gap: .75rem }
.passage > header { display: flex; align-items: center; gap: .25rem; margin: 0 }
.passage > header .audience { flex: 1; margin-inline-start: .5rem }

.passage-form { max-width: none }
.passage-fields { display: grid; grid-template-columns: 20rem 1fr; gap: 1rem }
.passage-fields textarea { flex: 1; min-height: 14rem; max-height: none }
.scope-fields { --gap: .5rem }
.service-fields { display: grid; grid-template-columns: 1fr 1fr; gap: .75rem }

@media (max-width: 60rem) {
  .passage-fields { grid-template-columns: minmax(0, 1fr) }
}

/* The coverage map. A problem has a pattern as well as a color. */
.career { display: flex; gap: 2px; width: 100%; min-width: 8rem }
.stretch { display: grid; flex-basis: 0; justify-items: center; min-width: max-content; padding: .3rem .4rem; border-radius: .3rem; line-height: 1.2 }
.stretch small { font-size: .75rem; color: inherit }
.gap { --tone: light-dark(#b3261e, #ff9d94) }
.contradiction { --tone: light-dark(#855400, #f5c35c) }
.stretch.gap { background: none; color: var(--tone); outline: 2px dashed; outline-offset: -2px }
.stretch.contradiction {
  background: repeating-linear-gradient(135deg, #f5b7304d 0 6px, #f5b7301a 6px 12px);
  color: var(--tone); outline: 2px solid; outline-offset: -2px;
}

.verdict { --gap: .25rem; justify-content: end }
.problem { display: grid; align-content: start; gap: .5rem; padding: .9rem 1rem; border-color: color-mix(in srgb, var(--tone) 45%, transparent) }
.problem h3 { font: 600 1rem var(--font-sans); color: var(--tone) }

.person { display: flex; align-items: center; gap: .6rem; text-align: start }
.person > span:last-child { display: grid }
.person:hover b { text-decoration: underline }
.employment-fields { display: grid; grid-template-columns: 1fr 1fr; gap: .75rem }
.account-buttons, .records-link { margin-top: 1.25rem; padding-top: 1.25rem; border-top: 1px solid var(--border) }

.readiness { --gap: .6rem }
.readiness h2 { display: flex; align-items: center; gap: .5rem; font-size: 1.15rem }
.readiness form { max-width: 36rem; margin-top: .5rem }
.draft-change > .button { margin-top: 1rem }
.draft-change > h2 { margin-bottom: .75rem; font-size: 1.15rem }
.text-diff { font: 1.0625rem/1.6 var(--font-book) }

/* A revised paragraph takes its direction from its new words, and not from any that are struck out. */
.text-diff [data-change=edited] :is(p, del) { unicode-bidi: plaintext }

/* Someone's own handbook, with its contents beside it. */
.book { display: grid; grid-template-columns: minmax(0, 44rem) 15rem; gap: 2.5rem; align-items: start }
.book > aside { position: sticky; top: 1.5rem; display: grid; gap: .75rem }
.book nav { display: grid; max-height: 80vh; overflow: auto }
.book nav a { display: flex; justify-content: space-between; align-items: center; gap: .5rem; padding: .35rem .75rem; border-inline-start: 2px solid var(--border); color: inherit; text-decoration: none }
.book nav a > [dir] { flex: 1 }
.book nav a:hover { border-color: var(--primary); color: var(--primary-text) }
.pages { display: grid; gap: 2rem; padding: clamp(1.25rem, 4vw, 2.75rem); border: 1px solid var(--border); border-radius: var(--radius); background: var(--card) }
.pages > article { display: grid; gap: .75rem; scroll-margin-top: 5rem }
.pages > article + article { padding-top: 2rem; border-top: 1px solid var(--border) }
.pages header { display: flex; flex-wrap: wrap; align-items: center; gap: .75rem; margin: 0 }
.pages header:has(> h2:dir(rtl)) { flex-direction: row-reverse }
.pages h2 { font: 600 1.45rem var(--font-book); overflow-wrap: anywhere }

@media (max-width: 60rem) {
  .book { grid-template-columns: minmax(0, 1fr); gap: 1rem }
  .book > aside { position: static; order: -1; grid-template-columns: minmax(0, 1fr) }
  .book nav { display: flex; gap: .5rem; white-space: nowrap }
  .book nav a { border: 1px solid var(--border); border-radius: 1rem }
}

@media print {
  .book { display: block }
  .book > aside { display: none }
  .pages { padding: 0; border: 0 }
  .pages > article { break-inside: avoid }
}

/* What has changed for someone. */
.notice { display: flex; flex-wrap: wrap; align-items: center; gap: .75rem 1.25rem; max-width: 61.5rem; padding: 1rem 1.25rem; border-radius: var(--radius); background: color-mix(in srgb, var(--primary) 11%, var(--card)) }
.notice > div { flex: 1 1 16rem }
.dot { flex: none; width: .5rem; height: .5rem; border-radius: 50%; background: var(--primary-text) }
.count { margin-inline-start: auto; padding: 0 .45em; border-radius: 1em; background: var(--primary); color: var(--primary-foreground); font-size: .75rem; font-weight: 700 }
.removed h2 { color: var(--muted-foreground) }

.unacknowledged { max-width: 61.5rem }
.acknowledgement { display: grid; justify-items: start; gap: .5rem; padding-top: 2rem; border-top: 1px solid var(--border) }

@media print {
  .notice, .unacknowledged, .acknowledgement { display: none }
}

/* The next anniversary, with each passage as it is and as it will be. */
.milestone { display: flex; align-items: center; gap: 1.25rem }
.milestone > b { display: grid; flex: none; place-items: center; width: 4.5rem; height: 4.5rem; border-radius: 50%; background: var(--primary); color: var(--primary-foreground); font: 600 2.25rem var(--font-book) }
.milestone h2 { font: 600 1.45rem var(--font-book) }
.then-and-now { display: grid; grid-template-columns: repeat(auto-fit, minmax(min(18rem, 100%), 1fr)); gap: 1rem 2rem }
.then-and-now h4 { margin-bottom: .5rem; color: var(--muted-foreground); font: 600 .8125rem var(--font-sans) }
.then-and-now > :last-child h4 { color: var(--primary-text) }
.upcoming h3 { font: 600 1.25rem var(--font-book) }

.lettered { display: flex; gap: 1rem }
.lettered > .prose { flex: 1 }

@media (max-width: 60rem) {
  .book > .audience-fields { grid-template-columns: 1fr 1fr }
}

.impact { display: grid; gap: .4rem }
.impact ul { margin: 0; padding-inline-start: 1.25em; list-style: disc }

@media (max-width: 45rem) {
  .career { flex-wrap: wrap }
  nav a:has(.count) { position: relative }
  .count { position: absolute; top: .25rem; inset-inline-start: calc(50% + .5rem) }
}

/* An owner's eight links don't fit across a phone, so they take two rows. */
@media screen and (max-width: 34rem) {
  :root { --long-menu-height: calc(6.5rem + env(safe-area-inset-bottom)) }
  .long-menu { display: grid; grid-template-columns: repeat(4, 1fr); height: var(--long-menu-height) }
  .shell:has(.long-menu) { padding-bottom: var(--long-menu-height) }
  .toasts { --toasts-inset: auto 1rem calc(var(--long-menu-height) + .5rem) auto }
}

/* A record of what someone acknowledged. */
.record { max-width: 44rem }
.record > header { display: flex; justify-content: space-between; align-items: end; gap: 1rem }
.record-facts { display: grid; align-items: baseline; grid-template-columns: auto 1fr; gap: .25rem 1.5rem; margin: 0 }
.record-facts dt { color: var(--muted-foreground) }
.record-facts dd { margin: 0; overflow-wrap: anywhere }

@media print {
  .shell:has(.record) > header, .record :is(.back, button) { display: none }
}
