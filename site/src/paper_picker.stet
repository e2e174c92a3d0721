import icons { Icon }
import widgets/menus
import ./paper { Height, Paper, Width }
import ./settings

table Preset | title: Str    | width: Width | height: Height {
  standard   | "11½ × 11 in" | 40           | 25
  a4         | "A4"          | 30           | 27
  a5         | "A5"          | 20           | 18
}

pub view PaperPicker() {
  chosen = settings.paper
  side = if chosen.is_two_sided { "side" } else { "sheet" }

  <menus.Popover id="paper" popup_label="Paper">
    view label() {
      <Icon name={icons.ruler}/>"{chosen.width} cells × {chosen.height} lines"
    }
    <div class="stack">
      <div class="segmented" role="group" aria-label="Usual sizes">
        for preset in Preset.all {
          <button
            aria-pressed={chosen.width == preset.width and chosen.height == preset.height}
            on.click={settings.set_paper(Paper {
              ..chosen,
              width: preset.width,
              height: preset.height,
            })}
          >
            {preset.title}
          </button>
        }
      </div>
      <label>
        "{chosen.width} cells in a line"
        <input
          type="range"
          aria-label="Cells in a line"
          min="20"
          max="48"
          value={chosen.width}
          on.input={settings.set_paper(Paper { ..chosen, width: value })}
        />
      </label>
      <label>
        "{chosen.height} lines on a {side}"
        <input
          type="range"
          aria-label="Lines on a {side}"
          min="5"
          max="40"
          value={chosen.height}
          on.input={settings.set_paper(Paper { ..chosen, height: value })}
        />
        <small>"Embossers differ, so match these to yours."</small>
      </label>
      <label>
        <input
          type="checkbox"
          role="switch"
          checked={chosen.is_numbered}
          on.change={settings.set_paper(Paper { ..chosen, is_numbered: checked })}
        />
        "Number each {side} on its last line"
      </label>
      <label>
        <input
          type="checkbox"
          role="switch"
          checked={chosen.is_two_sided}
          on.change={settings.set_paper(Paper { ..chosen, is_two_sided: checked })}
        />
        "Emboss on both sides"
      </label>
    </div>
  </menus.Popover>
}
