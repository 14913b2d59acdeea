.plan-form { max-width: 34rem }
.bare { margin: 0; padding: 0; border: 0 }

.timeline { list-style: none; margin: 0; padding: 1rem 0 0 0.5rem }
.timeline li { position: relative; margin: 0; padding: 0 0 1.5rem 1.5rem; border-left: 2px solid var(--border) }
.timeline li:last-child { border-color: transparent }
.timeline strong { display: block; line-height: 1; margin-bottom: 0.4rem }
.timeline p { color: var(--muted-foreground) }

.timeline li::before {
  content: "";
  position: absolute;
  left: calc(-0.5rem - 1px);
  width: 1rem;
  height: 1rem;
  border-radius: 50%;
  background: var(--primary);
}
