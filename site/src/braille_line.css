.braille-line { display: block; width: 100%; height: auto; overflow: visible }
text { text-anchor: middle }
path { stroke-linecap: round; pointer-events: none }

.print { font: 19px var(--font-print); fill: var(--print-ink); white-space: pre; pointer-events: none }
.dots { stroke: var(--ink); stroke-width: 5.6 }
.guide { stroke: var(--ink); stroke-width: 1.6; opacity: 0.22 }

.tint { fill: currentColor }
.tint rect { opacity: 0.17 }
.tint text { font: 700 11px var(--font-sans) }
.tint-capital { color: #2459c9 }
.tint-digit { color: #9333b0 }
.tint-letter { color: #08794a }
.tint-continued { color: #5b5648 }
.tint-missing { color: #e0200f }
.tint-missing rect { opacity: 0.35 }
.tint-missing text { font-size: 14px; fill: #7d1206; transform: translateY(2px) }
