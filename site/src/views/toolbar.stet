// The buttons that act on the whole workspace.
import icons { Icon }
import widgets/toasts
import ../state
import ./paste_dialog { PasteDialog }

pub view Toolbar() {
  var is_pasting = false

  <div class="row toolbar">
    <button class="ghost" disabled={not state.can_undo} on.click={state.undo_last()}>
      <Icon name={icons.undo_2}/>"Undo"
    </button>
    <button class="ghost" disabled={state.stock.entries.is_empty()} on.click={clear()}>
      <Icon name={icons.eraser}/>"Clear lines"
    </button>
    <button class="primary" on.click={@is_pasting = true}>
      <Icon name={icons.clipboard_paste}/>"Paste lines"
    </button>
  </div>
  if @is_pasting { <PasteDialog on.close={@is_pasting = false}/> }
}

fn clear() {
  state.apply(:clear_lines)
  toasts.show("Cleared the stock lines. Undo brings them back.")
}
