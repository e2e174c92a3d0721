.copying { width: min(38rem, 100vw - 1.5rem) }
h2 { overflow-wrap: anywhere }

.proofs { max-height: 42dvh; margin-top: 0.75rem; overflow: auto; border: 1px solid var(--rule); border-radius: 6px; background: var(--paper) }
pre { width: max-content; min-width: 100%; margin: 0; padding: 0.9rem 1rem; border: 0; border-radius: 0; background: none; color: var(--ink); font: 16px / 1.4 var(--font-print) }
pre + pre { border-top: 1px dashed var(--pencil) }
