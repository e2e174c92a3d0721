// The finished braille, to copy or to download.
import browser
import icons { Icon }
import widgets/dialog
import widgets/tabs
import widgets/toasts
import ./desk
import ./output { Format, handout_text, side_text }

action copy_braille(format: Format) {
  skip if running

  if await Clipboard.write(handout_text(desk.laid_out, format)) {
    toasts.show("Copied as {format.title}", kind: :success)
  } else {
    toasts.show("This browser wouldn’t copy it. Download it instead.", kind: :error)
  }
}

fn download(format: Format) {
  Files.download(File([handout_text(desk.laid_out, format)], "{desk.title}{extension(format)}"))
}

table extension(format: Format) -> Str {
  :unicode => ".txt"
  :ascii   => ".brf"
}

table purpose(format: Format) -> Str {
  :unicode => "Shows as dots in a document, a message or a braille display."
  :ascii   => "What most embossers take. Each character stands for one cell."
}

pub view CopyDialog(on.close) {
  var format = Format.unicode

  gaps = desk.flagged.sum(flag => flag.places.size)

  <dialog.Dialog class="copying" aria-labelledby="copy-title" on.close={on.close()}>
    <h2 id="copy-title">"Braille for “{desk.title}”"</h2>
    if gaps > 0 {
      <p class="alert danger" role="alert">
        "There’s no braille sign in {gaps.with_noun("place", "places")}. Pupils will feel a full cell, ⠿, for each character there."
      </p>
    }
    if desk.laid_out.paper.is_two_sided {
      <p class="alert">"Set your embosser to emboss on both sides."</p>
    }
    <tabs.Tabs
      id="formats"
      aria-label="Format"
      items={Format.all}
      selected={@format}
      on.select={@format = value}
    >
      view label(choice) { {choice.title} }
    </tabs.Tabs>
    <tabs.Panel id="formats">
      <p class="muted">{purpose(@format)}</p>
      <div class="proofs" tabindex="0" role="group" aria-label="Braille text">
        for index in 0..desk.laid_out.sides.size {
          <pre>{side_text(desk.laid_out, index, @format)}</pre>
        }
      </div>
    </tabs.Panel>
    <footer>
      <button class="ghost" on.click={on.close()}>"Close"</button>
      <button on.click={download(@format)}>
        <Icon name={icons.download}/>"Download {extension(@format)}"
      </button>
      <button class="primary" autofocus on.click={copy_braille(@format)}>
        <Icon name={icons.clipboard}/>"Copy"
      </button>
    </footer>
  </dialog.Dialog>
}
