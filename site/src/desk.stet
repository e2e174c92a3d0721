// The saved handouts, the one that's open, and all that's worked out from it.
import page
import storage
import widgets/toasts
import ./flags { find_flags }
import ./layout { Layout }
import ./sample { sample }
import ./settings
import ./shelf { Handout, Shelf, title_of }
import ./trims { find_savings }

const first_shelf = Shelf { handouts: [Handout { id: "sample", text: sample }] }

live saved = storage.slot("handouts", first_shelf, area: :unsent)
pub live handouts = @saved.value.handouts
pub var open_id: Text = latest_id()

pub live text = @saved.value.text_of(@open_id)
pub live title = title_of(@text)
pub live laid_out = Layout(@text, settings.paper)
pub live flagged = find_flags(@text)
pub live savings = find_savings(@laid_out)

// The next save makes the slot readable again, but the notice stays until it's dismissed.
task report_damage {
  run while @saved.is_unreadable

  toasts.show("Your saved handouts couldn’t be read.", kind: :error, duration: 0s)
}

fn latest_id() -> Text { @handouts.first()?.id else page.uuid() }

pub fn open(id: Str) { @open_id = id }

pub fn write(typed: Str) {
  id = copy @open_id
  @saved.change(it => it.write(id, typed))
}

pub fn start_handout(first_text: Str) {
  @open_id = page.uuid()
  write(first_text)
}

pub fn delete_handout() {
  write("")
  @open_id = latest_id()
}
