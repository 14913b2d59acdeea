@import "stet/look";

/* The build works out the page's colors from this one. `stet doc PAGE-PARTS.look` has the other settings, and the classes. */
@palette { color: #15803d }

.sign-in { width: 100%; max-width: 24rem; margin-inline: auto }
.signed-out { visibility: hidden }
.sign-in-again { width: 26rem; border: 0; background: none; box-shadow: none }
.sign-in-again[open] { display: grid; gap: 1rem }
.sign-in-again > .row { order: -1 }
.sign-in-again::backdrop { background: var(--background) }
fieldset[name=code] { display: contents }

:root { --radius: 0.75rem }

/* A row of fields and then a button, which stays level with them when one shows a message. */
.inline-form { display: flex; flex-flow: row wrap; align-items: start; gap: 0.75rem }
.inline-form > :is(div, label) { flex: 1 1 9rem }
.inline-form > button { margin-top: calc(1lh + 0.375rem) }

.figure { font-size: 2.25rem; font-weight: 750; line-height: 1.1; letter-spacing: -0.02em }

/* A day's points have the same color on every screen, and it deepens with each one. */
.earned-0 { --earned: var(--muted); --on-earned: var(--muted-foreground) }
.earned-1 { --earned: light-dark(#c9f0b8, #24512c); --on-earned: light-dark(#14532d, #dcfce7) }
.earned-2 { --earned: light-dark(#72d07f, #2b7f43); --on-earned: light-dark(#082f17, #fff) }
.earned-3 { --earned: light-dark(#15803d, #62e08a); --on-earned: light-dark(#fff, #052e16) }

.points {
  padding: 0.2rem 0.7rem;
  border-radius: 1rem;
  background: var(--earned);
  color: var(--on-earned);
  font-weight: 650;
  text-align: center;
  white-space: nowrap;
}
