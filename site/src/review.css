li { flex-wrap: wrap; align-items: center }
li > div { flex: 1 1 9rem }
li > strong { font-size: 1.1rem }
li > .row { margin-inline-start: auto }
li > .asked { flex: 2 1 14rem }
