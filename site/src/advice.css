.advice { max-height: 36dvh; overflow-y: auto; font-size: 0.875rem }
section, .verdict { margin: 0; padding: 0.75rem 1rem; border-top: 1px solid var(--border) }

h2, .verdict { display: flex; align-items: center; gap: 0.5rem }
h2 { margin: 0 0 0.25rem; font: 700 0.95rem var(--font-sans) }
p { margin: 0 }
ul { display: grid; gap: 0.35rem; margin: 0.5rem 0 0; padding: 0; outline: 0 }
li { display: flex; align-items: center; gap: 0.5rem; margin: 0 }
li p { flex: 1; min-width: 0; overflow-wrap: anywhere }
mark { padding: 0.05rem 0.25rem; border-radius: 3px; color: inherit }

.flags { background: light-dark(#fdeeea, #35201c) }
.flags h2 { color: light-dark(#a5200f, #ffb0a3) }
.flags mark { background: #e0200f33 }
.savings { background: light-dark(#fff8e0, #2c2614) }
.savings h2 { color: light-dark(#6d4c00, #ffdf8a) }
.savings mark { background: var(--trim) }
