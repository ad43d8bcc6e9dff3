@import "stet/look";

@palette { color: #1f6b5c; gray: warm }

:root {
  --font-heading: "Iowan Old Style", Charter, Georgia, "Liberation Serif", serif;
  --font-size: 1rem;
  --radius: 0.625rem;
  --spacing: 4.5px;

  /* Amber always means a pass, or a seat that's being saved. */
  --saved: #e9a820;
  --saved-text: light-dark(#7a4e00, #f5c965);
  --saved-tint: color-mix(in srgb, var(--saved) 16%, var(--card));
  --primary-tint: color-mix(in srgb, var(--primary) 13%, var(--card));
}

h1 { font-size: 2rem; line-height: 1.2 }
h2 { font: 700 1.4rem/1.25 var(--font-heading); letter-spacing: normal }

/* What people write may be one long word, such as a link. A toast has `data-kind`. */
h1, dialog h2, td.wrap, [data-kind] { overflow-wrap: anywhere }

/* Cards and dialogs space what's in them with gaps. */
:is(.card, dialog) :where(h2, p) { margin-block: 0 }
.card hgroup > p, dialog.confirm p { margin-top: 0.375rem }

/* `dialog.confirm` opens at its buttons, so its longest question has to fit a phone on its side. */
@media (max-height: 30rem) {
  dialog.confirm h2 { font-size: 1rem }
}

.brand { font: 700 1.2rem var(--font-heading) }

/* An organizer's five links fill the top bar. As it narrows, their name gives way, and then the icons. */
.account-name { max-width: 8rem; overflow: hidden; text-overflow: ellipsis; white-space: nowrap }

@media (max-width: 72rem) {
  .account-name { display: none }
}

@media screen and (48rem < width <= 64rem) {
  .shell > header { gap: 0.75rem; padding-inline: 1rem }
  .shell > header > nav svg { display: none }
}

.person { display: grid; padding-block: 0.375rem; overflow-wrap: anywhere }
.short-form { max-width: 28rem }
.doorway { max-width: 28rem; padding-top: 10vh }
.doorway > .brand { display: flex; gap: 0.5rem; align-items: center; justify-content: center }

.sign-in { width: 100%; max-width: 24rem; margin-inline: auto }
.sign-in-dialog { width: 24rem; padding: 0; border: 0 }
.signed-out { visibility: hidden }
.sign-in-again { width: 26rem; border: 0; background: none; box-shadow: none }
.sign-in-again[open] { display: grid; gap: 1rem }
.sign-in-again > .row { order: -1 }
.sign-in-again::backdrop { background: var(--background) }
fieldset[name=code] { display: contents }

.guest-note { margin-top: 0.25rem; font-size: 0.875rem; font-weight: normal }
.guest-marks { display: flex; flex-wrap: wrap; gap: 0.375rem; align-items: center; margin-top: 0.25rem }
.party-list { margin-block: 0; padding-inline-start: 1.25rem; list-style: disc; overflow-wrap: anywhere }
.saved-seats { padding: 0.75rem 1rem; border-radius: var(--radius); background: var(--saved-tint) }
.saved-seats > p { margin-block: 0 0.25rem; overflow-wrap: anywhere }
.guest-buttons { display: flex; gap: 0.25rem; justify-content: end; white-space: nowrap }

@media screen {
  .guest-table { max-height: 80vh }
}

/* The columns are narrow enough for a tablet, which leaves their headings little room to spare. */
@media screen and (width > 48rem) {
  .guest-table :is(th, td) + :is(th, td) { padding-inline-start: 0; padding-inline-end: 0.25rem }
}

/* The Desk has up to nine columns. They only fit if headings and dates can take two lines. */
@media screen and (width > 48rem) {
  .desk-table :is(th, td) { padding-block: 0.25rem; white-space: normal }
  .desk-table th button { height: auto; min-height: 1.75rem; text-align: inherit; white-space: inherit }
  .desk-table td.wrap { min-width: 5rem }
  .desk-when > span { white-space: nowrap }
}

/* On a tablet, only the column that it's sorted by has room for an arrow. */
@media screen and (48rem < width <= 64rem) {
  .desk-table :is(th, td) { font-size: 0.875rem }
  .desk-table :is(th, td) + :is(th, td) { padding-inline: 0.5rem }
  .desk-table th:not([aria-sort$=ending]) svg { display: none }
}

@media print {
  .screen-only { display: none }

  /* Paper needs no sorting arrows or Remove column, and their room keeps an everyday address whole. */
  .guest-table :is(th svg, th:last-child, td + td:last-child) { display: none }
  .guest-table .person { min-width: 13rem }
}
