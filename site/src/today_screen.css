.days { flex: 3 1 30rem }
.race { flex: 2 1 18rem }
