import icons { Icon }
import widgets/toasts
import widgets/tooltips
import ./copy_dialog { CopyDialog }
import ./desk
import ./handouts_menu { HandoutsMenu }
import ./key_dialog { KeyDialog }
import ./workspace { Workspace }

view Page() {
  var is_copying = false
  var shows_key = false

  <div class="app">
    <header class="top">
      <img src="/logo.svg" alt=""/>
      <h1>"Handouts " <span>"measured in braille"</span></h1>
      <HandoutsMenu/>
      <button class="ghost" aria-label="Reading the dots" on.click={@shows_key = true}>
        <Icon name={icons.book_open}/><span class="wide-only">"Reading the dots"</span>
      </button>
      <button
        class="primary"
        disabled={desk.laid_out.sides.is_empty()}
        on.click={@is_copying = true}
      >
        <Icon name={icons.clipboard}/>"Get braille"
      </button>
    </header>
    <Workspace/>
    if @is_copying { <CopyDialog on.close={@is_copying = false}/> }
    if @shows_key { <KeyDialog on.close={@shows_key = false}/> }
    <toasts.ToastList/>
    <tooltips.Tooltips/>
  </div>
}
