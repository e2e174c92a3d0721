import icons { Icon }
import widgets/menus
import widgets/toasts
import ./cursor
import ./desk
import ./sample { sample }
import ./shelf { title_of }

fn start(text: Text) {
  desk.start_handout(text)
  Window.focus(cursor.field_id)
}

action delete_handout() {
  overlap if running

  text = copy desk.text
  desk.delete_handout()

  // It comes back as a new handout, since another tab may have typed over the old one.
  if await toasts.show_with_button("Deleted “{title_of(text)}”", "Undo") {
    desk.start_handout(text)
  }
}

pub view HandoutsMenu() {
  <menus.Menu class="ghost" aria-label="My handouts">
    view label() {
      <Icon name={icons.folder_open}/><span class="wide-only">"My handouts"</span>
    }
    <menus.MenuItem on.click={start("")}>
      <Icon name={icons.file_plus}/>"New handout"
    </menus.MenuItem>
    <menus.MenuItem on.click={start(sample)}>
      <Icon name={icons.bird}/>"New from the sample"
    </menus.MenuItem>
    <menus.MenuItem disabled={desk.text.is_empty()} on.click={start(desk.text)}>
      <Icon name={icons.files}/>"Duplicate this one"
    </menus.MenuItem>
    <menus.MenuItem disabled={desk.laid_out.sides.is_empty()} on.click={Window.print()}>
      <Icon name={icons.printer}/>"Print a teacher’s copy"
    </menus.MenuItem>
    <menus.MenuItem disabled={desk.text.is_empty()} on.click={delete_handout()}>
      <Icon name={icons.trash}/>"Delete this one"
    </menus.MenuItem>
    if not desk.handouts.is_empty() { <hr/> }
    for handout in desk.handouts {
      <menus.RadioItem checked={handout.id == desk.open_id} on.click={desk.open(handout.id)}>
        {title_of(handout.text)}
      </menus.RadioItem>
    }
  </menus.Menu>
}
