// One stock line in full, where its description can be completed or corrected.
import widgets/dialog
import widgets/toasts
import ../fill_in/fill_in
import ../state
import ../stock/workspace { Line }
import ./breakdown { Breakdown }

// The line's position, and the line as it was when it was opened.
var opened: (Size, Line)? = none

pub fn open_line(at: Size) { @opened = (at, state.stock.entries[at].line) }

pub view LineDialog() {
  if @opened is some((at, line)) { <Editor key={at} at={at} line={line}/> }
}

fn remove(at: Size, line: Line) {
  if not state.apply(:remove_line(at, line)) {
    toasts.show("Another tab has changed that line, so it was left alone.", kind: :warning)
  }

  @opened = none
}

view Editor(at: Size, line: Line) {
  var draft = line.description
  var is_refused = false
  live reading = state.rulebook.read(@draft, line.supplier, state.book)

  fn save() {
    if state.apply(:reword_line(at, line, @draft.trim())) {
      @opened = none
    } else {
      @is_refused = true
    }
  }

  <dialog.AlertDialog class="broad" aria-label="Line {at + 1}" on.close={@opened = none}>
    <form on.submit={save()}>
      <h2>"Line {at + 1}{line.source()}"</h2>
      <Breakdown reading={@reading} own={at}>
        view match_actions(other) {
          <FillIn draft={edit @draft} supplier={line.supplier} other={other}/>
        }
        <label>
          "Description"
          <input
            id="line-description"
            class="description"
            autofocus
            autocomplete="off"
            spellcheck="false"
            value={edit @draft}
          />
        </label>
      </Breakdown>
      if @is_refused {
        <p class="alert warning" role="alert">
          "Another tab has moved or changed this line, so it wasn't saved. Copy your wording, and open the line again."
        </p>
      }
      <footer>
        <button type="button" class="danger" on.click={remove(at, line)}>"Remove line"</button>
        <button type="button" class="end" on.click={@opened = none}>
          if @draft == line.description { "Close" } else { "Cancel" }
        </button>
        <button class="primary" disabled={@draft.is_blank() or @draft == line.description}>
          "Save line"
        </button>
      </footer>
    </form>
  </dialog.AlertDialog>
}

view FillIn(edit draft: Text, supplier: Str, other: Line) {
  live filled = fill_in.fill_in(@draft, supplier, other.description, state.book, state.rulebook)

  fn type_words() {
    @draft = @filled else return

    // The button is about to go, and on a phone the field is out of sight.
    Window.focus("line-description")
  }

  if @filled is not none {
    <button type="button" class="small fill-in" on.click={type_words()}>
      "Fill in from this line"
    </button>
  }
}
