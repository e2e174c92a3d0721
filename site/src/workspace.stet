// The text and its braille: side by side if there's room, and otherwise a tab for each.
import extra/panes { Pane, Panes }
import widgets/tabs
import ./advice { Advice }
import ./cursor { Half }
import ./editor { Editor }
import ./sheets { Sheets }
import ./tally { Tally }

const narrow_window = "(max-width: 900px)"

pub view Workspace() {
  var is_narrow = Window.matches_media(narrow_window)

  // The text starts with about a third of the window, since braille is so much wider than print.
  var halves = [
    Pane { label: "Text", size: max(360, Window.size().0 * 36 / 100), least: 320 },
    Pane { label: "Braille", least: 400 },
  ]

  task follow_window {
    loop {
      await Window.wait_for(["resize"])
      @is_narrow = Window.matches_media(narrow_window)
    }
  }

  // The same halves stay drawn at every width, so that the editor keeps its focus and undo history.
  <main class.narrow={@is_narrow}>
    if @is_narrow { <Switcher/> }
    <div
      id="halves-panel"
      class="halves showing-{cursor.half.name}"
      role={if @is_narrow { "tabpanel" } else { none }}
      aria-labelledby={if @is_narrow { "halves-tab" } else { none }}
    >
      <Panes panes={@halves}>
        view pane(index) {
          if index == 0 { <Writing/> } else { <Preview/> }
        }
      </Panes>
    </div>
  </main>
}

view Switcher() {
  <tabs.Tabs
    id="halves"
    class="switcher"
    aria-label="View"
    items={Half.all}
    selected={cursor.half}
    on.select={cursor.show(value)}
  >
    view label(half) { {half.title} }
  </tabs.Tabs>
}

view Writing() {
  <section class="writing" aria-label="Text">
    <Editor/>
    <Advice/>
  </section>
}

view Preview() {
  <section class="preview" aria-label="Braille">
    <Tally/>
    <div class="desk" tabindex="0" role="group" aria-label="Sheets"><Sheets/></div>
  </section>
}
