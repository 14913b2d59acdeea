.passing-on { flex-basis: 100%; margin: 0 }

.winners { display: flex; align-items: center; gap: 1.25rem; padding: 1.5rem; border-radius: 1.25rem; background: linear-gradient(110deg, #fde68a, #fbbf24); color: #422006 }
.winners h2 { font-size: 1.6rem; font-weight: 800; color: inherit }
.trophy { flex: none; width: 3rem; height: 3rem }

.walkers-heading { margin-top: 2rem }
.racers { display: grid; gap: 0.5rem; margin: 0; padding: 0; list-style: none }
.racers li { display: grid; grid-template-columns: minmax(0, 1fr) auto 1.75rem; align-items: center; gap: 0.5rem; margin: 0 }
.racers strong { font-variant-numeric: tabular-nums; text-align: end }
.name { overflow-wrap: anywhere }

.latest { display: flex; gap: 2px }
.latest span { width: 1.1rem; border-radius: 0.25rem; background: var(--earned); color: var(--on-earned); font-size: 0.7rem; line-height: 1.1rem; text-align: center; cursor: default }
