// One stock line in full, where its description can be completed or corrected.
import widgets/dialog
import widgets/toasts
import ../decoder/decode { decode }
import ../state
import ../stock/workspace { Change, Line }
import ./breakdown { Breakdown }

// The line's position, and the line as it was when it was opened.
var opened: (Size, Line)? = none

pub fn open_line(at: Size) { @opened = (at, state.stock.entries[at].line) }

pub view LineDialog() {
  if @opened is some((at, line)) { <Editor key={at} at={at} line={line}/> }
}

fn finish(change: Change) {
  if not state.apply(change) {
    toasts.show("Another tab has changed that line, so it was left alone.", kind: :warning)
  }

  @opened = none
}

view Editor(at: Size, line: Line) {
  var draft = line.description
  live reading = decode(@draft, state.book)

  <dialog.AlertDialog class="broad" aria-label="Line {at + 1}" on.close={@opened = none}>
    <form on.submit={finish(:reword_line(at, line, @draft.trim()))}>
      <h2>"Line {at + 1}{line.source()}"</h2>
      <Breakdown reading={@reading} own={at}>
        <label>
          "Description"
          <input
            class="description"
            autofocus
            autocomplete="off"
            spellcheck="false"
            value={edit @draft}
          />
        </label>
      </Breakdown>
      <footer>
        <button type="button" class="danger" on.click={finish(:remove_line(at, line))}>
          "Remove line"
        </button>
        <button type="button" class="end" on.click={@opened = none}>
          if @draft == line.description { "Close" } else { "Cancel" }
        </button>
        <button class="primary" disabled={@draft.is_blank() or @draft == line.description}>
          "Save line"
        </button>
      </footer>
    </form>
  </dialog.AlertDialog>
}
