.recent { display: inline-flex; gap: 2px; vertical-align: middle }
.recent > .badge { z-index: 1; justify-content: center; width: 1.3rem; height: 1.5rem; padding: 0 }
