.mascots { display: flex; flex-wrap: wrap; gap: 0.25rem }
.mascots label { position: relative; display: flex; padding: 3px; border: 2px solid transparent; border-radius: 50%; cursor: pointer }
.mascots label:has(:checked) { border-color: var(--foreground) }
.mascots label:has(:focus-visible) { outline: 2px solid var(--ring); outline-offset: 1px }
