.welcome { display: flex; flex-wrap: wrap; min-height: 100dvh }
.welcome > div { display: grid; flex: 1 1 24rem; align-content: center; gap: 1rem; padding: clamp(1.25rem, 6vw, 5rem) }

.pitch { background: var(--hillside); color: #fff }
.pitch h1 { margin: 0; font-size: clamp(1.9rem, 5vw, 3.75rem); font-weight: 800; line-height: 1.05; letter-spacing: -0.03em; color: inherit }
.pitch p { max-width: 32rem; font-size: 1.15rem; color: var(--mist) }
.logo { width: 3rem; height: 3rem; color: var(--glow) }

.stairs { display: flex; align-items: end; gap: 0.5rem; max-width: 32rem; margin: 0; padding: 0; list-style: none }
.stairs li { display: grid; flex: 1; margin: 0; padding: 0.75rem; border-radius: 0.75rem; background: #ffffff1f; font-size: 0.85rem }
.stairs li:nth-child(2) { padding-bottom: clamp(1.5rem, 4vw, 3rem); background: #ffffff33 }
.stairs li:nth-child(3) { padding-bottom: clamp(2.5rem, 8vw, 6rem); background: var(--glow); color: #0d4429 }
.stairs strong { font-size: 1.25rem }
