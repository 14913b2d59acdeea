@import "stet/look";

/* The build works out the page's colors from this one. `stet doc PAGE-PARTS.look` has the other settings, and the classes. */
@palette { color: #15803d }

.sign-in { width: 100%; max-width: 24rem; margin-inline: auto }
.sign-in button { width: 100% }
.signed-out { visibility: hidden }
.sign-in-again { width: 26rem; border: 0; background: none; box-shadow: none }
.sign-in-again[open] { display: grid; gap: 1rem }
.sign-in-again > .row { order: -1 }
.sign-in-again::backdrop { background: var(--background) }
fieldset[name=code] { display: contents }

:root {
  --radius: 0.75rem;
  --font-size: 0.9375rem;

  /* The green panel on the first screens, and two colors for text on it. */
  --hillside: radial-gradient(110% 120% at 100% 0, #1b7f43, transparent), #0d4429;
  --glow: #d4f66c;
  --mist: #d5f0dd;
}

/* These show names and notes, in which one word may be wider than the screen. */
h1, h2, p, figcaption { overflow-wrap: anywhere }

/* A form quotes someone else's new name as it was typed. catalogs/en.json puts it last in its
   sentence, and this keeps it from turning the buttons that follow around. */
.field-error:has(button) { display: flex; flex-wrap: wrap; align-items: baseline; gap: 0.25rem 0.5rem }

.card { align-content: start }
.alert { max-width: none }
.stats { margin-block: 1rem }

/* A row of fields and then a button, which stays level with them when one shows a message. */
.inline-form { display: flex; flex-flow: row wrap; align-items: start; gap: 0.75rem; max-width: none }
.inline-form > :is(div, label) { flex: 1 1 9rem }
.inline-form > button { margin-top: calc(1lh + 0.375rem) }

.figure { font-size: 2.25rem; font-weight: 750; line-height: 1.1; letter-spacing: -0.02em }

/* A day's points have the same color on every screen, and it deepens with each one. */
.earned-0 { --earned: var(--muted); --on-earned: var(--muted-foreground) }
.earned-1 { --earned: light-dark(#c9f0b8, #24512c); --on-earned: light-dark(#14532d, #dcfce7) }
.earned-2 { --earned: light-dark(#72d07f, #2b7f43); --on-earned: light-dark(#082f17, #fff) }
.earned-3 { --earned: light-dark(#15803d, #62e08a); --on-earned: light-dark(#fff, #052e16) }
.excused { --earned: light-dark(#dbeafe, #1e3a5f); --on-earned: light-dark(#1e40af, #bfdbfe) }

.points {
  padding: 0.2rem 0.7rem;
  border-radius: 1rem;
  background: var(--earned);
  color: var(--on-earned);
  font-weight: 650;
  text-align: center;
  white-space: nowrap;
}

.mascot-rabbit { --team: light-dark(#c2258f, #f783c8) }
.mascot-turtle { --team: light-dark(#087f5b, #38d9a9) }
.mascot-squirrel { --team: light-dark(#dd6a00, #ff9f5a) }
.mascot-bird { --team: light-dark(#1971c2, #74c0fc) }
.mascot-cat { --team: light-dark(#7048e8, #b197fc) }
.mascot-dog { --team: light-dark(#9a6700, #f2c94c) }
.mascot-fish { --team: light-dark(#0b7285, #3bc9db) }
.mascot-snail { --team: light-dark(#5c6578, #b6bfd0) }

.emblem {
  display: inline-grid;
  flex: none;
  place-items: center;
  width: var(--emblem-size, 2.25rem);
  height: var(--emblem-size, 2.25rem);
  border-radius: 50%;
  background: var(--team);
  color: light-dark(#fff, #111);
}

.emblem svg { width: 60%; height: 60% }

.team-cards { display: grid; grid-template-columns: repeat(auto-fill, minmax(min(19rem, 100%), 1fr)); gap: 1rem }
.team-heading { display: flex; align-items: center; gap: 0.75rem }
.team-heading > div { flex: 1; min-width: 0; overflow-wrap: anywhere }
.team-heading h2 { margin: 0 }
.team-heading small { color: var(--muted-foreground) }
