// Takes pasted text or a file, and shows how it'll be read before it's added.
import icons { Icon }
import uploads
import widgets/dialog
import widgets/toasts
import ../state
import ../stock/cutting { QuoteWarnings, Separator }
import ../stock/importing { Batch, Layout, Use }
import ../stock/quoting { Row }
import ./screens

const preview_rows = 3

pub view PasteDialog(on.close) {
  var text = ""
  var separator = Separator.nothing
  var layout = importing.guess_layout([])
  var problem: Text? = none
  live sheet = cutting.cut(@text, @separator)
  live batch = importing.read_lines(@sheet.rows, @layout)

  // A small edit leaves the guesses as they were, and then the buyer's own choices stand.
  fn set_text(next: Str) {
    (old_separator, old_layout) =
      (importing.guess_separator(@text), importing.guess_layout(@sheet.rows))
    (@text, @problem) = (next, none)
    new_separator = importing.guess_separator(next)
    if new_separator != old_separator { @separator = new_separator }
    new_layout = importing.guess_layout(@sheet.rows)
    if new_layout != old_layout { @layout = new_layout }
  }

  fn set_separator(next: Separator) {
    @separator = next
    @layout = importing.guess_layout(@sheet.rows)
  }

  action open(files: List<File>) {
    restart if running

    file = files.first() else return
    if files.size > 1 {
      @problem = "Only one file can be read at a time. Add its lines, and then open the next."
      return
    }

    if await Files.read_text(file) is some(contents) {
      set_text(contents)
    } else {
      @problem =
        "That file isn't UTF-8 text. Save it as “CSV UTF-8”, or copy its cells and paste them here."
    }
  }

  fn add() {
    state.apply(:add_lines(@batch.lines))
    toasts.show("Added {@batch.lines.size.with_noun("line")}.", kind: :success)
    screens.show(:stock)
    on.close()
  }

  <dialog.AlertDialog class="roomy" aria-label="Paste descriptions" on.close={on.close()}>
    <form on.submit={add()}>
      <h2>"Paste descriptions"</h2>
      <p class="muted">
        "Put one on each line, or copy columns from a spreadsheet to bring suppliers, codes and quantities too. Nothing leaves this browser."
      </p>
      <uploads.DropZone on.files={open(value)}>
        // A spreadsheet may copy a picture along with its cells, which the zone would take for a
        // file.
        <textarea
          class="pasted"
          aria-label="Descriptions"
          autofocus
          spellcheck="false"
          placeholder="HHCS 1/4-20 x 1 SS"
          value={@text}
          on.input={set_text(value)}
          on.paste={event.stop_propagation()}
        ></textarea>
      </uploads.DropZone>
      if not @sheet.rows.is_empty() {
        <div class="options">
          <label class="inline">
            "Columns are split by"
            <select value={@separator} on.change={set_separator(value)}>
              for choice in Separator.all { <option value={choice.name}>{choice.label}</option> }
            </select>
          </label>
          <label>
            <input type="checkbox" checked={edit @layout.has_headings}/>"The first row has headings"
          </label>
        </div>
        <Columns rows={@sheet.rows} layout={edit @layout}/>
        <Warnings batch={@batch} quotes={@sheet.warnings}/>
      }
      if @problem is some(message) { <p class="alert danger" role="alert">{message}</p> }
      <footer>
        <uploads.FileButton accept=".csv,.tsv,.txt" multiple={false} on.files={open(value)}>
          <Icon name={icons.file_up}/>"Open a file"
        </uploads.FileButton>
        <button type="button" class="end" on.click={on.close()}>"Cancel"</button>
        <button class="primary" disabled={@batch.lines.is_empty()}>
          "Add {@batch.lines.size.with_noun("line")}"
        </button>
      </footer>
    </form>
  </dialog.AlertDialog>
}

view Columns(rows: [Row], edit layout: Layout) {
  first = min(rows.size, if @layout.has_headings { 1 } else { 0 })

  <div class="preview">
    for column, use in @layout.uses key column {
      <div class.unused={use == :unused} class.main={use == :description}>
        <select
          aria-label="Column {column + 1}"
          value={use}
          on.change={@layout.assign(column, value)}
        >
          for choice in Use.all { <option value={choice.name}>{choice.label}</option> }
        </select>
        for at in first..min(rows.size, first + preview_rows) {
          <samp>{rows[at].get(column) else ""}</samp>
        }
      </div>
    }
  </div>
}

view Warnings(batch: Batch, quotes: QuoteWarnings) {
  if quotes.joined.first() is some(first) {
    <p class="alert warning">
      "Quotes join lines or cells in {quotes.joined.size.with_noun("row")}, first at “{first.first_chars(60)}”. If a quote there is a stray, remove it."
    </p>
  }
  if quotes.doubtful.first() is some(first) {
    <p class="alert warning">
      "Stray quotes leave the rows in doubt in {quotes.doubtful.size.with_noun("place")}, first at “{first.first_chars(60)}”. Check the cells there, and remove any stray."
    </p>
  }
  if batch.undescribed > 0 {
    <p class="alert warning">
      "{batch.undescribed.with_noun("row")} with no description will be left out."
    </p>
  }
  if batch.odd_quantities > 0 {
    <p class="alert warning">
      "{batch.odd_quantities.with_noun("quantity", "quantities")} can't be read as a whole number, and will be left blank."
    </p>
  }
  if batch.overlong > 0 {
    <p class="alert warning">
      "There are more cells than headings in {batch.overlong.with_noun("row")}, so a description may be cut short."
    </p>
  }
}
