.targets { display: grid; grid-template-columns: repeat(auto-fill, minmax(7.5rem, 1fr)); gap: 0.75rem; width: 100% }
.input, select { max-width: 9rem }
