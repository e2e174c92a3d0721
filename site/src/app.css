.app { display: grid; grid-template: auto minmax(0, 1fr) / minmax(0, 1fr); height: 100dvh }

.top { display: flex; align-items: center; gap: 0.5rem; padding: 0.6rem 1rem; border-bottom: 1px solid var(--border) }
.top img { width: 2rem; height: 2rem }
h1 { margin: 0 auto 0 0.25rem; font-size: 1.3rem; white-space: nowrap }
h1 span { color: var(--muted-foreground); font-style: italic; font-weight: 400 }

.writing { display: grid; grid-template: minmax(0, 1fr) auto / minmax(0, 1fr); height: 100% }
.preview { display: flex; flex-direction: column; height: 100% }
.desk { flex: 1; min-height: 0; overflow: auto; background: var(--desk); outline-offset: -2px }
