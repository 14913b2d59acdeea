.stages { display: flex; flex-wrap: wrap; gap: 0.5rem 2rem; padding: 0.5rem 0; list-style: none }
.stages li { display: flex; align-items: center; gap: 0.5rem; margin: 0; color: var(--muted-foreground) }
.stages li.done { color: var(--primary-text); font-weight: 600 }

.targets { display: grid; gap: 0.9rem; padding: 0; list-style: none }
.targets li { display: grid; grid-template-columns: 5.5rem 1fr auto; align-items: center; gap: 1rem; margin: 0 }
.targets strong { font-size: 1.25rem }
