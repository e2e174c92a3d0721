.key { width: min(32rem, 100vw); max-width: none }
header { display: flex; align-items: center; justify-content: space-between }

dl { display: grid; grid-template-columns: minmax(0, 1fr) minmax(0, 1fr); gap: 0.4rem 1rem; align-items: center }
dt, dd { margin: 0 }
.alphabet { display: grid; gap: 0.4rem }
.example { width: min(100%, var(--cells) * 20px + 1rem); padding: 0.2rem 0.5rem 0; border-radius: 6px; background: var(--paper); box-shadow: inset 0 0 0 1px var(--rule) }
