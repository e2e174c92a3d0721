.editor { display: grid; grid-template: auto minmax(0, 1fr) / minmax(0, 1fr); min-height: 0; background: var(--card) }
.editor:focus-within .syntax { box-shadow: 0 2px 0 var(--primary) }

.syntax {
  z-index: 1;
  display: flex;
  flex-wrap: wrap;
  gap: 0.25rem 1rem;
  margin: 0;
  padding: 0.6rem 1rem;
  box-shadow: 0 1px 0 var(--border);
  color: var(--muted-foreground);
  font-size: 0.8rem;
}
.syntax code { color: var(--foreground) }

.scroller { overflow-y: auto }
.layers { position: relative; min-height: 100% }

/* The two layers have to wrap alike, so whatever affects that is set for both. */
.highlights, textarea {
  padding: 1rem 4.25rem 3rem 1.75rem;
  font: 16px / 26px var(--font-sans);
  letter-spacing: normal;
  white-space: pre-wrap;
  overflow-wrap: break-word;
  tab-size: 4;
}
.highlights { color: transparent; forced-color-adjust: none; user-select: none }

textarea {
  position: absolute;
  inset: 0;
  width: 100%;
  height: 100%;
  max-height: none;
  field-sizing: fixed;
  overflow: hidden;
  border: 0;
  border-radius: 0;
  outline: 0;
  box-shadow: none;
  background: none;
  resize: none;
}

.typed { position: relative; min-height: 26px; scroll-margin: 2rem }
.heading { border-radius: 4px; background: var(--muted); box-shadow: -0.5rem 0 0 var(--muted) }
.in-exercise::before { content: ""; position: absolute; inset: 0 auto 0 -0.8rem; width: 3px; background: var(--primary-text); opacity: 0.4 }
.opens-exercise::before { top: 6px }

/* It's striped like the part of a drawn sheet that has no braille. */
.sheet-break { background: repeating-linear-gradient(135deg, #0000 0 5px, var(--border) 5px 7px) }
.waiting {
  position: absolute;
  top: 3px;
  right: -4rem;
  padding: 0 0.45rem;
  border: 1px solid var(--muted-foreground);
  border-radius: 6px;
  background: var(--card);
  color: var(--foreground);
  font-size: 0.7rem;
  line-height: 18px;
}

.trim { border-radius: 3px; background: var(--trim) }
.flagged { border-radius: 3px; background: #e0200f33; box-shadow: 0 0 0 1.5px #e0200f }

/* With no `top`, this lands on the line of text where the side begins. */
.sheet-start, .back-start { position: absolute; left: -1.75rem; right: -4.25rem; border-top: 1px dashed var(--primary-text) }
.sheet-start b, .back-start b {
  float: right;
  padding: 0 0.45rem;
  border-radius: 0 0 0 6px;
  background: var(--primary);
  color: var(--primary-foreground);
  font-size: 0.7rem;
  line-height: 1.25rem;
}

/* Turning a sheet over is a smaller break than finding the next. */
.back-start { border-top: 1px dotted var(--muted-foreground) }
.back-start b { background: var(--muted); color: var(--muted-foreground); font-weight: 400 }
