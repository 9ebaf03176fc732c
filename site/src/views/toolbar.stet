// The buttons that act on the whole workspace.
import browser
import icons { Icon }
import widgets/menus
import widgets/toasts
import ../state
import ../stock/exports
import ./paste_dialog { PasteDialog }

pub view Toolbar() {
  var is_pasting = false

  <div class="row toolbar">
    <button class="ghost" disabled={not state.can_undo} on.click={state.undo_last()}>
      <Icon name={icons.undo_2}/>"Undo"
    </button>
    <button class="ghost" disabled={state.stock.entries.is_empty()} on.click={clear()}>
      <Icon name={icons.eraser}/>"Clear lines"
    </button>
    <ExportMenu/>
    <button class="primary" on.click={@is_pasting = true}>
      <Icon name={icons.clipboard_paste}/>"Paste lines"
    </button>
  </div>
  if @is_pasting { <PasteDialog on.close={@is_pasting = false}/> }
}

view ExportMenu() {
  <menus.Menu class="ghost" disabled={state.stock.entries.is_empty()}>
    view label() { <Icon name={icons.download}/>"Export" }
    <menus.MenuItem
      on.click={Files.download(
        File([exports.uniform_descriptions(state.stock)], "uniform-descriptions.csv")
      )}
    >
      "Uniform descriptions (CSV)"
    </menus.MenuItem>
    <menus.MenuItem
      disabled={state.stock.groups.is_empty()}
      on.click={Files.download(File([exports.groups(state.stock)], "identical-parts.csv"))}
    >
      "Groups of identical parts (CSV)"
    </menus.MenuItem>
  </menus.Menu>
}

fn clear() {
  state.apply(:clear_lines)
  toasts.show("Cleared the stock lines. Undo brings them back.")
}
