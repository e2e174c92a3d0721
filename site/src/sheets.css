.sheets { display: grid; gap: 1.75rem; justify-items: center; padding: clamp(0.5rem, 2.5vw, 1.75rem) }

/* Braille paper is buff in any light, so a sheet keeps its colours in dark mode. */
.sheet {
  --gutter: clamp(1.3rem, 4vw, 2.6rem);
  width: min(100%, var(--cells) * 20px + 2 * var(--gutter));
  padding-bottom: 1.25rem;
  border-radius: 4px;
  background: var(--paper);
  color: var(--pencil);
  box-shadow: 0 1px 2px #3b2d1433, 0 10px 28px -10px #3b2d1455;
  scroll-margin: 1rem;
}

header { display: flex; justify-content: space-between; padding: 0.9rem var(--gutter) 0.7rem }
header > * { margin: 0; color: inherit; font: 600 0.72rem var(--font-sans); letter-spacing: 0.07em; text-transform: uppercase }

.line { display: grid; grid-template-columns: var(--gutter) minmax(0, 1fr) var(--gutter); align-items: center }
.line[id] { cursor: pointer; scroll-margin: 4rem }
.line[id]:hover { background: #33409a0a }
.line[id].current { background: #fff; box-shadow: inset 3px 0 0 var(--print-ink) }
.line-number, .cell-count { font-size: 0.68rem; line-height: 1; text-align: center; font-variant-numeric: tabular-nums }
.cell-count { align-self: stretch; align-content: center; margin-left: 3px; border-left: 1px dashed var(--rule) }
.cell-count.full { color: var(--ink); font-weight: 700 }

.spare {
  display: grid;
  place-items: start center;
  margin: 0.25rem var(--gutter) 0;
  border-radius: 4px;
  background: repeating-linear-gradient(135deg, #0000 0 9px, #e9dfc6 9px 10px);
}
.spare p { margin: 0.4rem; padding: 0.2rem 0.8rem; border-radius: 1rem; background: var(--paper); font-size: 0.85rem; text-align: center }

.empty-back {
  width: min(100%, 32rem);
  margin: 0;
  padding: 0.6rem 1rem;
  border: 1px dashed var(--muted-foreground);
  border-radius: 4px;
  font-size: 0.85rem;
  text-align: center;
  overflow-wrap: anywhere;
  scroll-margin: 1rem;
}

/* Each side is scaled to fit on one page. */
@media print {
  .sheets { display: block; padding: 0 }
  .sheet { width: min(100%, 225mm * var(--shape) + 2 * var(--gutter)); margin: auto; background: none; box-shadow: none }
  .sheet ~ .sheet { break-before: page }
  .empty-back { display: none }
  .spare { visibility: hidden }
}
