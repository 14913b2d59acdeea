.today {
  display: flex;
  flex-wrap: wrap;
  align-items: center;
  gap: 1.75rem 2rem;
  padding: clamp(1.1rem, 4vw, 2.25rem);
  border-radius: 1.5rem;
  background: var(--hillside);
  color: #fff;
}

.message { flex: 3 1 18rem }
.message h2 { margin-block: 0.5rem 0.25rem; font-size: clamp(2rem, 6vw, 3.5rem); font-weight: 800; line-height: 1.05; letter-spacing: -0.03em; color: var(--glow) }
.message p { font-size: 1.2rem }
.message .so-far { font-size: 1rem; color: var(--mist) }

form { flex: 1 1 19rem; gap: 0.5rem; color: var(--foreground) }

.trail { display: grid; flex: 1 1 100%; grid-template-columns: 5fr 3fr 4fr 5fr; gap: 0.4rem; margin: 0; padding: 0; list-style: none }
.trail li { display: grid; margin: 0; text-align: end; color: var(--mist) }
.trail li.reached { color: var(--glow) }
.trail strong { margin-top: 0.5rem; font-size: 1.1rem }
.trail span { font-size: 0.85rem }
[role=progressbar] { height: 1rem; overflow: hidden; border-radius: 1rem; background: #ffffff30 }
[role=progressbar] > div { height: 100%; background: var(--glow) }

@media (prefers-reduced-motion: no-preference) {
  [role=progressbar] > div { transition: width 0.5s ease-out }
}
