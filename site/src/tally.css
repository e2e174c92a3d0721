.tally { display: flex; flex-wrap: wrap; align-items: center; gap: 0.25rem 1.25rem; min-height: 4.25rem; padding: 0.4rem 1rem; border-bottom: 1px solid var(--border) }

.sum { display: flex; align-items: baseline; gap: 0.45rem; color: var(--muted-foreground); white-space: nowrap }
.sum:has(.sides) { flex-wrap: wrap; row-gap: 0 }
h2 { margin: 0; color: var(--foreground); font-size: 1.6rem }
strong { color: var(--foreground) }
input { width: 3.6rem; padding-inline: 0.25rem; text-align: center }

nav { display: flex; flex: 1 1 6rem; gap: 0.4rem; min-width: 0; padding: 4px; overflow-x: auto }
nav > div { display: flex; flex: none }
nav button { flex: none; width: auto; padding: 0 }
svg { display: block; width: 42px; height: 44px; border: 1px solid var(--rule); border-radius: 3px; background: var(--paper) }
nav button:hover svg { border-color: var(--print-ink) }
.pair { gap: 1px; margin-right: 0.3rem; padding: 2px; border-radius: 5px; background: var(--rule) }
.unused svg { opacity: 0.5 }
path { stroke: var(--pencil); stroke-width: 0.55 }
