.app { display: grid; grid-template: auto minmax(0, 1fr) / minmax(0, 1fr); height: 100dvh }

.top { display: flex; align-items: center; gap: 0.5rem; padding: 0.6rem 1rem; border-bottom: 1px solid var(--border) }
.top img { width: 2rem; height: 2rem }
h1 { margin: 0 auto 0 0.25rem; font-size: 1.3rem; white-space: nowrap }
h1 span { color: var(--muted-foreground); font-style: italic; font-weight: 400 }

@media (max-width: 820px) {
  .top { gap: 0.15rem; padding-inline: 0.6rem }
  h1 { font-size: 1.1rem; line-height: 1.1 }
  h1 span { display: block; font-size: 0.75rem }
}

@media (max-width: 380px) {
  .top img { display: none }
}

@media print {
  .app { display: block; height: auto }
  .app > :global(:not(main)) { display: none }
}
