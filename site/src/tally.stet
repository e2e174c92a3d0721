// How much paper the handout takes.
import ./desk
import ./drawing { silhouette_path }
import ./paper_picker { PaperPicker }
import ./settings

pub view Tally() {
  count = desk.laid_out.sheet_count()
  paper = desk.laid_out.paper

  <div class="tally">
    <div class="sum">
      <h2 aria-live="polite">{count.with_noun("sheet", "sheets")}</h2>
      if paper.is_two_sided {
        <span class="sides">"({desk.laid_out.side_count().with_noun("side", "sides")})"</span>
      }
      "×"
      <input
        aria-label="Copies"
        inputmode="numeric"
        value={settings.copies}
        on.change={settings.set_copies(value)}
      />
      <span>
        if settings.copies == 1 { "copy =" } else { "copies =" }
      </span>
      <strong>"{(count * settings.copies).with_commas()} in all"</strong>
    </div>
    <nav aria-label="Go to a sheet">
      for index in 0..desk.laid_out.sides.size {
        <button
          class="plain"
          aria-label="Go to sheet {index + 1}"
          data-tip="Sheet {index + 1}"
          on.click={Window.scroll_to("sheet-{index + 1}")}
        >
          <svg
            viewBox="-4 -3 {paper.width + 8} {paper.height + 5}"
            preserveAspectRatio="none"
            aria-hidden="true"
          >
            <path d={silhouette_path(desk.laid_out.embossed(index))}/>
          </svg>
        </button>
      }
    </nav>
    <PaperPicker/>
  </div>
}
