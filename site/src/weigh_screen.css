.day { width: auto }
.tally { display: grid; gap: 0.4rem }
.tally > * { margin: 0 }
.tally progress { width: 100% }
