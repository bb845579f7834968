.help { width: 46rem }
h2 { outline: none }
ul { display: grid; gap: 0.5rem; padding-inline-start: 1.1rem }
li { margin: 0 }
li::marker { color: var(--primary) }
