// Reads pasted text as stock lines: either bare descriptions, or a spreadsheet's columns.
import csv
import unicode
import ./workspace { Line, Quantity }

pub table Separator | label: Str   | byte: csv.Separator? {
  nothing           | "Nothing"    | none
  tab               | "Tabs"       | '\t'
  comma             | "Commas"     | ','
  semicolon         | "Semicolons" | ';'
  bar               | "Bars"       | '|'
}

// What a column holds.
pub table Use | label: Str {
  description | "Description"
  supplier    | "Supplier"
  code        | "Stock code"
  quantity    | "Quantity"
  unused      | "Leave out"
}

pub type Row = List<Text>

// `uses` has an item for each column.
pub data Layout { has_headings: Bool, uses: List<Use> }

// Descriptions are full of commas, so only tabs are trusted without a heading to back them.
pub fn guess_separator(text: Str) -> Separator {
  lines = text.lines().filter(line => not line.is_blank())
  if lines.count(line => line.has('\t')) * 2 > lines.size { return :tab }
  first = lines.first() else return :nothing
  Separator.all.first_where(
    separator => split(first, separator).any(row => row.size > 1 and is_heading(row))
  ) else :nothing
}

pub fn split(text: Str, separator: Separator) -> List<Row> {
  plain = with_plain_line_ends(text)
  rows = if separator.byte is some(byte) {
    read_cells(plain, byte).rows
  } else {
    plain.lines().map(only_cell)
  }

  rows
    .map(row => row.map(cell => unicode.words(cell).join(" ")))
    .filter(row => row.any(cell => not cell.is_empty()))
}

// Where the quotes may have been misread, each place by its first line. `joined` has the rows in
// which they join lines or cells, and `doubtful` those in which they were taken for strays.
pub data QuoteWarnings { joined: List<Text> = [], doubtful: List<Text> = [] }

// Two stray quotes look just like a cell that's rightly quoted, so only the buyer can tell.
pub fn check_quotes(text: Str, separator: Separator) -> QuoteWarnings {
  byte = separator.byte else return QuoteWarnings {}
  Cells { rows, doubtful } = read_cells(with_plain_line_ends(text), byte)
  var warnings = QuoteWarnings { doubtful }

  // The first row sets the width, but quotes may have left it short too.
  first = rows.find_where(row => row.any(cell => not cell.is_blank())) else 0
  widest = rows.map(row => row.size).max() else 0
  for at, row in rows {
    width = if at <= first { widest } else { rows[first].size }

    // A stray may have paired with a cell's opening quote, and left the rest of it as a row.
    is_next_odd = rows.get(at + 1) is some(next) and next.size != width
    joined = row.first_where(cell => {
      is_joined(cell, row, byte, width) or (is_next_odd and cell.bytes.last() == byte)
    })

    if joined is some(cell) { warnings.joined.push(first_line(cell.trim())) }
  }

  if warnings == (QuoteWarnings {})
      and rows.get(first) is some(row)
      and row.size < widest
      and row.any(cell => cell.starts_with("\"")) {
    warnings.doubtful.push(row.join("{Char(byte)}"))
  }

  warnings
}

fn first_line(text: Str) -> Str { text.cut('\n').0 }

fn is_joined(cell: Str, row: Row, separator: csv.Separator, width: Int) -> Bool {
  cell.has('\n') or (cell.bytes.has(separator) and row.size < width)
}

fn with_plain_line_ends(text: Str) -> Text { text.replace("\r\n", "\n").replace("\r", "\n") }

// How many cells the first row has.
fn width_of(text: Str, separator: csv.Separator) -> Int {
  first = text.lines().first_where(line => not line.is_blank()) else return 0
  if read_quoted(first, separator, 0)?.first() is some(row) { return row.size }

  // Its quotes enclose a cell if that makes it as wide as the next row. Otherwise they're strays.
  rest = text[text.find_bytes(first) else panic("it's one of the lines")..]
  (row, size) = read_row(rest, separator)
  next = read_row(rest[size..].trim_prefix("\n"), separator).0
  if row.size == next.size { row.size } else { split_plainly(first, separator).size }
}

data Cells { rows: List<Row> = [], doubtful: List<Text> = [] }

// If the quotes don't pair up over the whole text, one bad row mustn't spoil the others.
fn read_cells(text: Str, separator: csv.Separator) -> Cells {
  width = width_of(text, separator)
  if read_quoted(text, separator, width) is some(rows) { return Cells { rows } }

  var found = Cells {}, start = 0
  while start < text.size {
    (row, size) = read_row(text[start..], separator)
    written = text[start..start + size]
    start += size + 1

    // Lines that quotes enclose are one row, if that fills it and they aren't whole rows already.
    apart = written.lines().flat_map(line => read_line(line, separator, width))
    if written.has('\n') and row.size == width and apart.any(it => it.size != width) {
      found.rows.push(row)
      continue
    }

    if written.has('\n') or (row.size != width and written.has('"')) {
      found.doubtful.push(first_line(written))
    }

    found.rows += apart
  }

  found
}

fn read_line(line: Str, separator: csv.Separator, width: Int) -> List<Row> {
  if read_quoted(line, separator, width) is some(rows) { return rows }
  row = read_row(line, separator).0
  [if row.size == width { row } else { split_plainly(line, separator) }]
}

// Returns the row that the text begins with, and its size in bytes. Any quote that doesn't open a
// sound cell is a stray, and stays in the text.
fn read_row(text: Str, separator: csv.Separator) -> (Row, Int) {
  var row = Row(), at = 0
  loop {
    rest = text[at..]
    if quoted_cell(rest, separator) is some(inner) {
      row.push(inner.replace("\"\"", "\""))
      at += inner.size + 2
    } else {
      size = rest.bytes.find_where(byte => byte == separator or byte == '\n') else rest.size
      row.push(rest[..size])
      at += size
    }

    if text.get(at) != separator { return (row, at) }
    at += 1
  }
}

// What's between the quotes, if the text begins with a cell that's rightly quoted.
fn quoted_cell(text: Str, separator: csv.Separator) -> Str? {
  rest = try text.strip_prefix("\"")
  if rest.get(0) == separator { return none }  // It's a ditto mark.
  var end = try rest.find('"')
  while rest.get(end + 1) == '"' { end += 2 + try rest[end + 2..].find('"') }
  next = rest.get(end + 1) else '\n'
  if next == separator or next == '\n' { rest[..end] } else { none }
}

// Inch marks make much real CSV malformed, so this tries ever looser ways to read its quotes.
fn read_quoted(text: Str, separator: csv.Separator, width: Int) -> List<Row>? {
  for quotes in [csv.QuoteMode.allow_stray, csv.QuoteMode.undoubled] {
    rows = csv.rows(csv.repair(text, separator, csv.Leniency { quotes }), separator) catch _ {
      continue
    }

    if not rows.any(row => has_run_together(row, separator, width)) { return rows }
  }

  none
}

// A ditto mark can pair up with a later inch mark, and what they enclose then begins with the
// separator. Copied cells often aren't quoted, and seldom hold a tab, so there any tab is a sign.
fn has_run_together(row: Row, separator: csv.Separator, width: Int) -> Bool {
  row.any(cell => {
    is_odd = if separator == '\t' { cell.has('\t') } else { cell.get(0) == separator }
    is_odd and is_joined(cell, row, separator, width)
  })
}

fn split_plainly(line: Str, separator: csv.Separator) -> Row {
  line.split(separator).list().map(cell => Text(cell))
}

// A spreadsheet puts quotes round a cell that has an inch mark, even if it's the only column.
fn only_cell(line: Str) -> Row {
  inner = line.strip_prefix("\"")?.strip_suffix("\"") else return [line]
  [inner.replace("\"\"", "\"")]
}

fn is_heading(row: Row) -> Bool { row.any(cell => use_of_heading(cell) == :description) }

fn use_of_heading(cell: Str) -> Use {
  if cell.bytes.any(byte => byte.is_digit()) { return :unused }
  lower = cell.lower_ascii()
  uses = unicode.split_where(lower, char => not unicode.is_letter(char)).map(use_of_word)

  // "Supplier code" is a code, and "Item description" is a description.
  for use in [Use.description, Use.quantity, Use.code, Use.supplier] {
    if uses.has(use) { return use }
  }

  :unused
}

table use_of_word(word: Str) -> Use {
  "description" or "descriptions" or "desc"   => :description
  "quantity" or "qty" or "usage" or "pieces"  => :quantity
  "code" or "sku" or "item" or "part" or "pn" => :code
  "supplier" or "vendor"                      => :supplier
  else                                        => :unused
}

pub fn guess_layout(rows: [Row]) -> Layout {
  width = rows.map(row => row.size).max() else 0
  var layout = Layout {
    has_headings: rows.first() is some(row) and is_heading(row),
    uses: List.filled(width, Use.unused),
  }

  if layout.has_headings {
    for column, cell in reverse rows[0] { layout.assign(column, use_of_heading(cell)) }
  } else if width > 0 {
    // Without headings, a column of numbers could be codes or quantities, so the buyer has to say.
    sizes = List.filled_by(width, column => rows.sum(row => Int(row.get(column)?.size else 0)))
    layout.assign(sizes.find_where(size => size == sizes.max()) else 0, :description)
  }

  layout
}

// Only one column can have each use.
pub fn Layout.assign(edit self, column: Int, use: Use) {
  for edit other in @uses {
    if other == use { other = :unused }
  }

  @uses[column] = use
}

// The lines, and how many rows had each kind of trouble.
pub data Batch {
  lines: List<Line> = [],
  undescribed: Int = 0,
  odd_quantities: Int = 0,
  overlong: Int = 0,
}

pub fn read_lines(rows: [Row], layout: Layout) -> Batch {
  // Each row that has a description becomes one line, in order, and the others are counted.
  spec below_headings = if layout.has_headings and rows.size > 0 { rows[1..] } else { rows }
  claim are_lines_of(result.lines, below_headings, layout)
  claim result.lines.size + result.undescribed == below_headings.size

  var batch = Batch {}
  body = rows[min(rows.size, if layout.has_headings { 1 } else { 0 })..]
  for at, row in body {
    invariant are_lines_of(batch.lines, body[..at], layout)

    description = layout.cell(row, :description)
    if description.is_empty() {
      batch.undescribed += 1
      continue
    }

    count = layout.cell(row, :quantity)
    quantity = read_quantity(count)
    if quantity is none and not count.is_empty() { batch.odd_quantities += 1 }
    if layout.has_headings and row.size > rows[0].size { batch.overlong += 1 }
    batch.lines.push(Line {
      description,
      supplier: layout.cell(row, :supplier),
      code: layout.cell(row, :code),
      quantity,
    })
  }

  batch
}

spec fn are_lines_of(lines: [Line], rows: [Row], layout: Layout) -> Bool {
  described = rows.filter(row => layout.cell(row, :description) != "")
  lines.size == described.size and every at, row in described {
    lines[at].description == layout.cell(row, :description)
      and lines[at].supplier == layout.cell(row, :supplier)
      and lines[at].code == layout.cell(row, :code)
      and lines[at].quantity == read_quantity(layout.cell(row, :quantity))
  }
}

fn Layout.cell(self, row: Row, use: Use) -> Text { row.get(@uses.find(use) else return "") else "" }

// Reads "1200", "1,200", "1200.00" or "50 pcs". It won't guess at "1.000", "1,5" or "2 boxes".
fn read_quantity(cell: Str) -> Quantity? {
  lower = cell.lower_ascii()
  digits = lower.trim_suffix("pcs").trim_suffix("ea").trim().trim_suffix(".00").trim_suffix(".0")
  number = try digits.replace(",", "").parse_digits(10)
  if digits.has(',') and digits != number.with_commas() { none } else { Quantity.of(number) }
}
