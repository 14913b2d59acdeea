.changes p { flex: 1 1 16rem; max-width: none; margin: 0 }
