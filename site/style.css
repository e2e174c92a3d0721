@import "stet/look";

@palette { color: #33409a; gray: warm }

:root {
  --font-heading: "Iowan Old Style", "Palatino Linotype", Georgia, serif;
  --font-print: ui-monospace, "Cascadia Mono", Consolas, "DejaVu Sans Mono", monospace;
  --desk: light-dark(#e7e1d4, #1b1916);
  --paper: #fcf7e8;
  --ink: #231f19;
  --print-ink: #33409a;
  --pencil: #6f6550;
  --rule: #d8ccad;
  --trim: light-dark(#ffe08a, #6b5310);
}
