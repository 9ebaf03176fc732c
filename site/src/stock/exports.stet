// The spreadsheets that the page writes.
import csv
import ../parts/part { Attribute }
import ../parts/wording
import ./analysis { Analysis, Entry }

const line_headings: List<Text> = ["Line", "Supplier", "Stock code", "Description", "Quantity"]

// Every line, with its uniform description and each of its attributes.
pub fn uniform_descriptions(stock: Analysis) -> Text {
  headings =
    line_headings + ["Uniform description", "Match", "Group", "To confirm", "Thread system"]
  sheet(
    headings + Attribute.all.map(attribute => Text(attribute.label)),
    stock.entries.map(uniform_row),
  )
}

fn uniform_row(entry: Entry) -> List<Text> {
  part = entry.reading.part
  line_cells(entry)
    + [
      if part.is_recognized() { wording.describe(part) } else { "" },
      entry.status.label,
      number_cell(entry.group),
      if part.is_recognized() { wording.open_questions(part, part) } else { "" },
      part.system()?.name else "unknown",
    ]
    + Attribute.all.map(attribute => {
      wording.value(part, attribute) else (if attribute.is_required { "unknown" } else { "" })
    })
}

// The lines of each group. Only its first row has the total, so that the column can be added up.
pub fn groups(stock: Analysis) -> Text {
  var rows = List<List<Text>>()
  for position in stock.groups {
    lot = stock.lots[position]
    (total, description) = (stock.total(lot), wording.describe(lot.part))
    for nth, at in lot.lines {
      entry = stock.entries[at]
      totals: List<Text> = if nth == 0 { ["{total.pieces}", "{total.uncounted}"] } else { ["", ""] }
      rows.push([number_cell(entry.group), description] + line_cells(entry) + totals)
    }
  }

  sheet(
    ["Group", "Uniform description"]
      + line_headings
      + ["Combined quantity", "Lines with no quantity"],
    rows,
  )
}

fn line_cells(entry: Entry) -> List<Text> {
  line = entry.line
  ["{entry.number}", line.supplier, line.code, line.description, number_cell(line.quantity)]
}

fn number_cell(number: Int?) -> Text { "{number else return ""}" }

fn sheet(headings: [Text], rows: [List<Text>]) -> Text {
  // This format stops a spreadsheet from running a cell as a formula, or turning code 007 into 7.
  var writer = csv.Writer.for_people(',', List.filled(headings.size, csv.ColumnFormat.words))
  writer.write_row(headings)
  for row in rows { writer.write_row(row) }

  // Excel needs the byte-order mark to read the file as UTF-8.
  "\u{feff}{writer.take_text()}"
}
