.calendar { display: grid; grid-template-columns: repeat(7, minmax(0, 1fr)); gap: clamp(0.2rem, 0.8vw, 0.5rem) }
.weekday { color: var(--muted-foreground); font-size: 0.8rem; text-align: center }

.day {
  display: grid;
  grid-template-rows: repeat(3, 1fr);
  place-items: center;
  gap: 0;
  width: 100%;
  height: 100%;
  min-height: 4.5rem;
  padding: 0.35rem 0;
  border: 1px solid transparent;
  border-radius: 0.65rem;
  background: var(--earned);
  color: var(--on-earned);
  opacity: 1;
  font-size: clamp(0.7rem, 2.6vw, 1rem);
  line-height: 1.2;
}

.day small { color: inherit; font-size: min(0.75rem, 1em) }
.day:enabled:hover { border-color: var(--foreground) }
.day[aria-current] { border: 2px solid var(--foreground) }
.dots { font-size: 1.05em; letter-spacing: 0.1em }
.missing { border: 1px dashed var(--muted-foreground); background: none }
.missing strong { color: var(--primary-text) }
.ahead { border-color: var(--border); background: none; color: var(--muted-foreground) }
.held strong { font-size: 0.85em }
.waiting { border: 1px dashed light-dark(#1e40af, #bfdbfe); background: none; color: light-dark(#1e40af, #bfdbfe) }
