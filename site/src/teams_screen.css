.column { display: flex; flex-direction: column }
.unplaced { border-style: dashed; background: none; box-shadow: none }
.walkers { flex: 1; min-height: 3rem; align-content: start }
.walker { display: flex; flex: 1; align-items: center; justify-content: space-between; gap: 0.5rem; overflow-wrap: anywhere }
.who { display: grid; line-height: 1.3 }
