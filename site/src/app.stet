import extra/panes { Pane, Panes }
import widgets/tooltips
import ./desk
import ./sheets { Sheets }

const halves = [
  Pane { label: "Handout", size: 520, least: 320 },
  Pane { label: "Braille", least: 400 },
]

view Page() {
  <div class="app">
    <header class="top">
      <img src="/logo.svg" alt=""/>
      <h1>"Handouts " <span>"measured in braille"</span></h1>
    </header>
    <main>
      <Panes panes={halves}>
        view pane(index) {
          if index == 0 {
            <textarea
              aria-label="Handout text"
              value={desk.text}
              on.input={desk.write(value)}
            ></textarea>
          } else {
            <Sheets/>
          }
        }
      </Panes>
    </main>
    <tooltips.Tooltips/>
  </div>
}
