// Every stock line beside its attributes, to search, sort and filter.
import fields
import icons { Icon }
import extra/data_table { DataTable, column }
import ../parts/wording
import ../state
import ../stock/analysis { Entry }
import ./assumed { Assumed }
import ./line_dialog { open_line }
import ./marked { Marked }

// The sizes are here as text to show, and as millimeters to sort by.
data Row {
  number: Int,
  description: Text,
  supplier: Text,
  code: Text,
  quantity: Int?,
  thread: Text,
  thread_order: F64?,
  length: Text,
  length_order: F64?,
  head: Text,
  material: Text,
  finish: Text,
  status: Text,
  uniform: Text,
}

pub Row is fields.Fields

const unknown = "unknown"

fn row_for(entry: Entry) -> Row {
  part = entry.reading.part
  Row {
    number: entry.number,
    description: entry.line.description,
    supplier: entry.line.supplier,
    code: entry.line.code,
    quantity: entry.line.quantity,
    thread: if part.thread is none { unknown } else { wording.thread_size(part) },
    thread_order: part.diameter()
      .map(it => it.roughly() * (if part.system() == :inch { 25.4 } else { 1.0 })),
    length: wording.value(part, :length) else unknown,
    length_order: part.length?.rough_millimeters(),
    head: part.head else unknown,
    material: if part.material is none { unknown } else { wording.graded_material(part) },
    finish: part.finish else unknown,
    status: entry.status.label,
    uniform: wording.describe(part),
  }
}

pub view StockTable() {
  live rows = state.stock.entries.map(row_for)
  live columns = [
    column("number", "Line"),
    column("description", "As written", cell_class: "wrap", also_shows: ["uniform", "code"]),
    column("supplier", "Supplier", filter: true),
    column("code", "Stock code", hidden: true),
    column("quantity", "Quantity", hidden: true),
    column("thread_order", "Thread", also_shows: ["thread"]),
    column("length_order", "Length", also_shows: ["length"]),
    column("head", "Head", filter: true),
    column("material", "Material", filter: true, cell_class: "wrap"),
    column("finish", "Finish", filter: true, cell_class: "wrap"),
    column("uniform", "Uniform description", hidden: true, cell_class: "wrap"),
    column("status", "Match", filter: true, cell_class: "card-top"),
  ]
  live table = data_table.table(@rows, row => "{row.number}", @columns)

  // What was assumed goes under the description, or elsewhere if that column has been hidden.
  live marked_field = (@table.visible_columns.first_where(it => it.field != "number")
    else @table.visible_columns.first())?.field

  <DataTable
    table={@table}
    label="Stock lines"
    empty="There are no stock lines. Paste some to begin."
  >
    view cell(row, field) {
      entry = state.stock.entries.get(row.number - 1) else return
      match field {
        "number" => <button
          class="small"
          aria-label="Line {row.number}"
          on.click={open_line(row.number - 1)}
        >
          "{row.number}"<Icon name={icons.chevron_right}/>
        </button>
        "description" => <Marked pieces={entry.reading.pieces}/>
        "thread_order" => <Value text={row.thread}/>
        "length_order" => <Value text={row.length}/>
        "status" => <span class="verdict" data-status={entry.status}>
          if entry.group is some(group) { "Group {group}" } else { {row.status} }
        </span>
        else => <Value text={@table.cell_text(row, field)}/>
      }
      if field == @marked_field { <Assumed reading={entry.reading}/> }
    }
  </DataTable>
}

view Value(text: Str) {
  if text == unknown { <i class="muted">{text}</i> } else { {text} }
}
