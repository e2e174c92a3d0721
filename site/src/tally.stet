// How much paper the handout takes.
import ./desk
import ./drawing { silhouette_path }
import ./layout { Layout }
import ./paper_picker { PaperPicker }
import ./settings
import ./sheets { anchor_of }

pub view Tally() {
  count = desk.laid_out.sheet_count()
  paper = desk.laid_out.paper

  <div class="tally">
    <div class="sum">
      <h2 aria-live="polite">{count.with_noun("sheet", "sheets")}</h2>
      if paper.is_two_sided {
        <span class="sides">"({desk.laid_out.side_count().with_noun("side", "sides")})"</span>
      }
      "×"
      <input
        aria-label="Copies"
        inputmode="numeric"
        value={settings.copies}
        on.change={settings.set_copies(value)}
      />
      <span>
        if settings.copies == 1 { "copy =" } else { "copies =" }
      </span>
      <strong>"{(count * settings.copies).with_commas()} in all"</strong>
    </div>
    <nav aria-label="Go to a sheet">
      for sheet in 0..count {
        first = sheet * paper.sides_per_sheet()
        <div class.pair={paper.is_two_sided}>
          for index in first..min(first + paper.sides_per_sheet(), desk.laid_out.sides.size) {
            <Miniature layout={desk.laid_out} index={index}/>
          }
        </div>
      }
    </nav>
    <PaperPicker/>
  </div>
}

view Miniature(layout: Layout, index: Int) {
  span = layout.sides.get(index) else return
  paper = layout.paper
  side = paper.side(index)

  <button
    class="plain"
    class.unused={span.is_empty()}
    aria-label="Go to sheet {side.sheet}{side.face.suffix}"
    data-tip="Sheet {side.sheet}{side.face.suffix}"
    on.click={Window.scroll_to(anchor_of(side))}
  >
    <svg
      viewBox="-4 -3 {paper.width + 8} {paper.height + 5}"
      preserveAspectRatio="none"
      aria-hidden="true"
    >
      <path d={silhouette_path(layout.embossed(index))}/>
    </svg>
  </button>
}
