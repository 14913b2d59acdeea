@import "stet/look";

/* The build works out the page's colors from this one. `stet doc PAGE-PARTS.look` has the other settings, and the classes. */
@palette { color: #15803d }

.sign-in { width: 100%; max-width: 24rem; margin-inline: auto }
.signed-out { visibility: hidden }
.sign-in-again { width: 26rem; border: 0; background: none; box-shadow: none }
.sign-in-again[open] { display: grid; gap: 1rem }
.sign-in-again > .row { order: -1 }
.sign-in-again::backdrop { background: var(--background) }
fieldset[name=code] { display: contents }

:root { --radius: 0.75rem }

/* A row of fields and then a button, which stays level with them when one shows a message. */
.inline-form { display: flex; flex-flow: row wrap; align-items: start; gap: 0.75rem }
.inline-form > :is(div, label) { flex: 1 1 9rem }
.inline-form > button { margin-top: calc(1lh + 0.375rem) }
