header { display: flex; align-items: center; justify-content: space-between; margin: 0 }
h2 { margin: 0; font: 500 1.5rem var(--font-heading) }
