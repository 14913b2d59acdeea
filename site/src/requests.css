li { flex-wrap: wrap; align-items: center }
li > div { flex: 1 1 14rem }
li p { margin: 0 }
h2 { margin: 0 }
