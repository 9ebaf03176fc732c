// Cuts pasted text into rows of cells, and says where its quotes may have been misread.
//
// A quote may enclose a cell, or be a stray, such as an inch mark or a ditto mark. Of the ways in
// quoting.stet, the first that works wins:
//
// 1. `as_csv`, if the quotes pair up and run no cells together.
// 2. `keeping_strays`, if that gives the row as many cells as it should have.
// 3. `ignoring_quotes`, which always works.
//
// The first way is tried on the whole text. Failing that, all three are tried on each line, so that
// one bad row can't spoil the others. A row should have as many cells as the first one, which is
// itself judged by the second.
import csv
import unicode
import ./quoting { Row }

pub table Separator | label: Str   | byte: csv.Separator? {
  nothing           | "Nothing"    | none
  tab               | "Tabs"       | '\t'
  comma             | "Commas"     | ','
  semicolon         | "Semicolons" | ';'
  bar               | "Bars"       | '|'
}

pub data Sheet { rows: List<Row>, warnings: QuoteWarnings = QuoteWarnings {} }

// Where the quotes may have been misread, each place by its first line. `joined` has the rows in
// which they join lines or cells, and `doubtful` those in which they were taken for strays.
pub data QuoteWarnings { joined: List<Text> = [], doubtful: List<Text> = [] }

// The sheet has no blank rows, and its cells have single spaces.
pub fn cut(text: Str, separator: Separator) -> Sheet {
  plain = text.replace("\r\n", "\n").replace("\r", "\n")
  byte = separator.byte else return Sheet { rows: tidied(plain.lines().map(only_cell)) }
  cells = read_cells(plain, byte)
  Sheet { rows: tidied(cells.rows), warnings: warnings_for(cells, byte) }
}

fn tidied(rows: [Row]) -> List<Row> {
  rows
    .map(row => row.map(cell => unicode.words(cell).join(" ")))
    .filter(row => row.any(cell => not cell.is_empty()))
}

// A spreadsheet puts quotes round a cell that has an inch mark, even if it's the only column.
fn only_cell(line: Str) -> Row {
  inner = line.strip_prefix("\"")?.strip_suffix("\"") else return [line]
  [inner.replace("\"\"", "\"")]
}

// `width` is how many cells a row should have. `by_line` has what was read a line at a time.
data Cells { width: Int, rows: List<Row> = [], by_line: List<Passage> = [] }

// What `keeping_strays` took for one row, and how many cells it found there.
data Passage { text: Str, width: Int }

fn read_cells(text: Str, separator: csv.Separator) -> Cells {
  width = first_row_width(text, separator)
  if quoting.as_csv(text, separator, width) is some(rows) { return Cells { width, rows } }

  var found = Cells { width }, start = 0
  while start < text.size {
    (row, size) = quoting.keeping_strays(text[start..], separator)
    passage = Passage { text: text[start..start + size], width: row.size }
    start += size + 1

    // Lines that quotes enclose are one row, if that fills it and they aren't whole rows already.
    apart = passage.text.lines().flat_map(line => read_line(line, separator, width))
    if passage.text.has('\n') and row.size == width and apart.any(it => it.size != width) {
      found.rows.push(row)
    } else {
      found.rows += apart
      found.by_line.push(passage)
    }
  }

  found
}

fn read_line(line: Str, separator: csv.Separator, width: Int) -> List<Row> {
  if quoting.as_csv(line, separator, width) is some(rows) { return rows }
  row = quoting.keeping_strays(line, separator).0
  [if row.size == width { row } else { quoting.ignoring_quotes(line, separator) }]
}

// This tries the same three ways as `read_line`, but a quoted heading may go on to another line.
fn first_row_width(text: Str, separator: csv.Separator) -> Int {
  line = text.lines().first_where(it => not it.is_blank()) else return 0
  if quoting.as_csv(line, separator, 0)?.first() is some(row) { return row.size }

  rest = text[text.find_bytes(line) else panic("it's one of the lines")..]
  (row, size) = quoting.keeping_strays(rest, separator)
  next = quoting.keeping_strays(rest[size..].trim_prefix("\n"), separator).0
  if row.size == next.size { row.size } else { quoting.ignoring_quotes(line, separator).size }
}

// Two stray quotes look just like a cell that's rightly quoted, so only the buyer can tell.
fn warnings_for(cells: Cells, separator: csv.Separator) -> QuoteWarnings {
  first = cells.rows.find_where(row => row.any(cell => not cell.is_blank())) else 0
  widest = cells.rows.map(row => row.size).max() else 0
  joined = joined_rows(cells.rows, first, widest, separator)
  doubtful = cells.by_line.filter(it => it.is_in_doubt(cells.width)).map(it => first_line(it.text))
  if not joined.is_empty() or not doubtful.is_empty() { return QuoteWarnings { joined, doubtful } }

  // Those checks trust the first row's width. But if a quoted cell there was taken for a stray, the
  // row may have ended early, which shows only in that a later one is wider.
  if cells.rows.get(first) is some(row)
      and row.size < widest
      and row.any(cell => cell.starts_with("\"")) {
    return QuoteWarnings { doubtful: [row.join("{Char(separator)}")] }
  }

  QuoteWarnings {}
}

// Its quotes could have enclosed several lines, or they leave it with the wrong number of cells.
fn Passage.is_in_doubt(self, sheet_width: Int) -> Bool {
  @text.has('\n') or (@width != sheet_width and @text.has('"'))
}

// `first` is the position of the first row that isn't blank.
fn joined_rows(rows: [Row], first: Int, widest: Int, separator: csv.Separator) -> List<Text> {
  var found = List<Text>()
  for at, row in rows {
    // The first row sets the width, but quotes may have left it short too.
    width = if at <= first { widest } else { rows[first].size }

    // A stray may have paired with a cell's opening quote, and left the rest of it as a row.
    is_next_odd = rows.get(at + 1) is some(next) and next.size != width
    joined = row.first_where(cell => {
      quoting.is_joined(cell, row, separator, width)
        or (is_next_odd and cell.bytes.last() == separator)
    })

    if joined is some(cell) { found.push(first_line(cell.trim())) }
  }

  found
}

fn first_line(text: Str) -> Text { text.cut('\n').0 }
