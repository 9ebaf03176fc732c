// The spreadsheets that the page writes.
import csv
import ../parts/matching { says_something }
import ../parts/part { Attribute }
import ../parts/wording
import ./analysis { Analysis, Entry }

const line_headings: List<Text> = ["Line", "Supplier", "Stock code", "Description", "Quantity"]

// Every line, with its uniform description and each of its attributes.
pub fn uniform_descriptions(stock: Analysis) -> Text {
  headings =
    line_headings + ["Uniform description", "Match", "Group", "To confirm", "Thread system"]
  attributes = Attribute.all.map(attribute => Text(attribute.label))
  sheet(headings + attributes + ["Assumed"], uniform_rows(stock))
}

fn uniform_rows(stock: Analysis) -> List<List<Text>> {
  // Each line has one row, in order.
  claim result.size == stock.entries.size
  claim every at, entry in stock.entries { is_uniform_row_of(result[at], entry) }

  stock.entries.map(uniform_row)
}

spec fn is_uniform_row_of(row: [Text], entry: Entry) -> Bool {
  row.size >= 8
    and has_line_at(row, 0, entry)
    and (if says_something(entry.reading.part) {
      row[5] == wording.describe(entry.reading.part)
    } else {
      row[5] == ""
    })
    and (row[6] == "Same part") == (entry.status == :identical)
    and shows(row[7], entry.group)
    and ends_with_assumed(row, entry)
}

spec fn has_line_at(row: [Text], column: Int, entry: Entry) -> Bool {
  row[column] == "{entry.number}"
    and row[column + 1] == entry.line.supplier
    and row[column + 2] == entry.line.code
    and row[column + 3] == entry.line.description
    and shows(row[column + 4], entry.line.quantity)
}

spec fn ends_with_assumed(row: [Text], entry: Entry) -> Bool {
  row[row.size - 1] == entry.reading.assumed().map(it => it.label.lower_ascii()).join(", ")
}

spec fn shows(cell: Str, number: Int?) -> Bool {
  if number is some(known) { cell == "{known}" } else { cell == "" }
}

fn uniform_row(entry: Entry) -> List<Text> {
  claim is_uniform_row_of(result, entry)

  part = entry.reading.part
  line_cells(entry)
    + [
      if part.is_recognized() { wording.describe(part) } else { "" },
      entry.status.label,
      number_cell(entry.group),
      if part.is_recognized() { wording.open_questions(part, part) } else { "" },
      part.system()?.name else "unknown",
    ]
    + Attribute.all.map(attribute => {
      wording.value(part, attribute) else (if attribute.is_required { "unknown" } else { "" })
    })
    + [assumed_cell(entry)]
}

// The lines of each group.
pub fn groups(stock: Analysis) -> Text {
  sheet(
    ["Group", "Uniform description"]
      + line_headings
      + ["Combined quantity", "Lines with no quantity", "Assumed"],
    group_rows(stock),
  )
}

fn group_rows(stock: Analysis) -> List<List<Text>> {
  // Each line that's in a group has one row, and no other line has any.
  claim result.size == stock.grouped_lines().size
  claim every nth, at in stock.grouped_lines() { is_group_row_of(result[nth], stock.entries, at) }

  stock.grouped_lines().map(at => group_row(stock, at))
}

spec fn is_group_row_of(row: [Text], entries: [Entry], at: Size) -> Bool {
  entry = entries[at]
  row.size == 10
    and shows(row[0], entry.group)
    and row[1] == wording.describe(entry.reading.part)
    and has_line_at(row, 2, entry)
    and has_total_if_first(row[7], row[8], entries, at)
    and ends_with_assumed(row, entry)
}

// Only a group's first line has its total, so that the column can be added up.
spec fn has_total_if_first(pieces: Str, uncounted: Str, entries: [Entry], at: Size) -> Bool {
  part = entries[at].reading.part
  if any earlier in 0..at { entries[earlier].reading.part == part } {
    pieces == "" and uncounted == ""
  } else {
    pieces == "{analysis.pieces_of(entries, part)}"
      and uncounted == "{analysis.uncounted_of(entries, part)}"
  }
}

fn group_row(stock: Analysis, at: Size) -> List<Text> {
  claim is_group_row_of(result, stock.entries, at)

  entry = stock.entries[at]
  group = entry.group else panic("the line is in a group")
  lot = stock.lots[stock.groups[group - 1]]
  prove lot.part == entry.reading.part and stock.lots.has(lot)
  prove every line in lot.lines { lot.lines[0] <= line }
  prove stock.entries[lot.lines[0]].reading.part == lot.part

  totals: List<Text> = if lot.lines[0] == at {
    total = stock.total(lot)
    ["{total.pieces}", "{total.uncounted}"]
  } else {
    ["", ""]
  }

  ["{group}", wording.describe(entry.reading.part)]
    + line_cells(entry)
    + totals
    + [assumed_cell(entry)]
}

fn line_cells(entry: Entry) -> List<Text> {
  line = entry.line
  ["{entry.number}", line.supplier, line.code, line.description, number_cell(line.quantity)]
}

fn assumed_cell(entry: Entry) -> Text {
  entry.reading.assumed().map(attribute => attribute.label.lower_ascii()).join(", ")
}

fn number_cell(number: Int?) -> Text { "{number else return ""}" }

fn sheet(headings: [Text], rows: [List<Text>]) -> Text {
  // This format stops a spreadsheet from running a cell as a formula, or turning code 007 into 7.
  var writer = csv.Writer.for_people(',', List.filled(headings.size, csv.ColumnFormat.words))
  writer.write_row(headings)
  for row in rows { writer.write_row(row) }

  // Excel needs the byte-order mark to read the file as UTF-8.
  "\u{feff}{writer.take_text()}"
}
