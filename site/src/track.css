.track { display: grid; gap: 0.75rem; margin: 0; padding: 0; list-style: none }

li {
  display: grid;
  grid-template: "rank who score" "lane lane lane" / auto minmax(0, 1fr) auto;
  align-items: center;
  gap: 0 0.75rem;
  margin: 0;
}

@media (min-width: 48rem) {
  .track:not(.compact) { --emblem-size: 2.75rem; gap: 1.25rem }
  .track:not(.compact) li { grid-template: "rank who lane score" / auto 13rem 1fr 4.5rem }
}

.rank { grid-area: rank; display: grid; place-items: center; width: 2rem; height: 2rem; border-radius: 50%; background: var(--muted); font-weight: 700 }
.rank.leading { background: #fcd34d; color: #422006 }
.who { grid-area: who; display: grid; line-height: 1.3; overflow-wrap: anywhere }
.who small { color: var(--muted-foreground) }
.who b { color: var(--team) }
.score { grid-area: score; font-size: 1.35rem; font-weight: 750; font-variant-numeric: tabular-nums; text-align: end }

/* The padding leaves room for the emblem, which stands just past the end of its run. */
.lane {
  grid-area: lane;
  display: flex;
  align-items: center;
  height: 2.5rem;
  padding-right: var(--emblem-size, 2.25rem);
  background: repeating-linear-gradient(90deg, var(--border) 0 8px, transparent 8px 16px) center / 100% 2px no-repeat;
}

.run { position: relative; height: 0.75rem; border-radius: 1rem 0 0 1rem; background: linear-gradient(90deg, color-mix(in srgb, var(--team) 25%, var(--card)), var(--team)) }
.runner { position: absolute; top: 50%; left: calc(100% - 2px); translate: 0 -50% }

@media (prefers-reduced-motion: no-preference) {
  .run { transition: width 0.8s ease-out }
}
