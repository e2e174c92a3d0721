import icons { Icon }
import extra/panes { Pane, Panes }
import widgets/toasts
import widgets/tooltips
import ./advice { Advice }
import ./copy_dialog { CopyDialog }
import ./desk
import ./editor { Editor }
import ./handouts_menu { HandoutsMenu }
import ./key_dialog { KeyDialog }
import ./sheets { Sheets }
import ./tally { Tally }

const halves = [
  Pane { label: "Handout", size: 520, least: 320 },
  Pane { label: "Braille", least: 400 },
]

view Page() {
  var is_copying = false
  var shows_key = false

  <div class="app">
    <header class="top">
      <img src="/logo.svg" alt=""/>
      <h1>"Handouts " <span>"measured in braille"</span></h1>
      <HandoutsMenu/>
      <button class="ghost" aria-label="Reading the dots" on.click={@shows_key = true}>
        <Icon name={icons.book_open}/><span class="wide-only">"Reading the dots"</span>
      </button>
      <button
        class="primary"
        disabled={desk.laid_out.sheets.is_empty()}
        on.click={@is_copying = true}
      >
        <Icon name={icons.clipboard}/>"Get braille"
      </button>
    </header>
    <main>
      <Panes panes={halves}>
        view pane(index) {
          if index == 0 { <Writing/> } else { <Preview/> }
        }
      </Panes>
    </main>
    if @is_copying { <CopyDialog on.close={@is_copying = false}/> }
    if @shows_key { <KeyDialog on.close={@shows_key = false}/> }
    <toasts.ToastList/>
    <tooltips.Tooltips/>
  </div>
}

view Writing() {
  <section class="writing" aria-label="Handout">
    <Editor/>
    <Advice/>
  </section>
}

view Preview() {
  <section class="preview" aria-label="Braille">
    <Tally/>
    <div class="desk" tabindex="0" role="group" aria-label="Sheets"><Sheets/></div>
  </section>
}
