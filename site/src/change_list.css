.changes li { row-gap: 0.125rem }
.changes p { flex: 1 1 16rem; max-width: none; margin: 0 }
