// Three ways to take the quotes in a row of cells, from the most trusting to the least.
// cutting.stet says which wins.
import csv

pub type Row = List<Text>

// Inch marks make much real CSV malformed, so this tries ever looser ways to read its quotes. It's
// none if each fails or runs cells together. `width` is how many cells a row should have.
pub fn as_csv(text: Str, separator: csv.Separator, width: Int) -> List<Row>? {
  for quotes in [csv.QuoteMode.allow_stray, csv.QuoteMode.undoubled] {
    rows = csv.rows(csv.repair(text, separator, csv.Leniency { quotes }), separator) catch _ {
      continue
    }

    if not rows.any(row => has_run_together(row, separator, width)) { return rows }
  }

  none
}

// A ditto mark can pair up with a later inch mark, and what they enclose then begins with the
// separator. Copied cells often aren't quoted, and seldom hold a tab, so there any tab is a sign.
fn has_run_together(row: Row, separator: csv.Separator, width: Int) -> Bool {
  row.any(cell => {
    is_odd = if separator == '\t' { cell.has('\t') } else { cell.get(0) == separator }
    is_odd and is_joined(cell, row, separator, width)
  })
}

// Whether quotes have joined lines in this cell, or have joined cells and left its row short.
pub fn is_joined(cell: Str, row: Row, separator: csv.Separator, width: Int) -> Bool {
  cell.has('\n') or (cell.bytes.has(separator) and row.size < width)
}

// Returns the row that the text begins with, and its size in bytes. Any quote that doesn't open a
// sound cell is a stray, and stays in the text.
pub fn keeping_strays(text: Str, separator: csv.Separator) -> (Row, Int) {
  var row = Row(), at = 0
  loop {
    rest = text[at..]
    if quoted_cell(rest, separator) is some(inner) {
      row.push(inner.replace("\"\"", "\""))
      at += inner.size + 2
    } else {
      size = rest.bytes.find_where(byte => byte == separator or byte == '\n') else rest.size
      row.push(rest[..size])
      at += size
    }

    if text.get(at) != separator { return (row, at) }
    at += 1
  }
}

// What's between the quotes, if the text begins with a cell that's rightly quoted.
fn quoted_cell(text: Str, separator: csv.Separator) -> Str? {
  rest = try text.strip_prefix("\"")
  if rest.get(0) == separator { return none }  // It's a ditto mark.
  var end = try rest.find('"')
  while rest.get(end + 1) == '"' { end += 2 + try rest[end + 2..].find('"') }
  next = rest.get(end + 1) else '\n'
  if next == separator or next == '\n' { rest[..end] } else { none }
}

// Every separator divides, and every quote stays in the text.
pub fn ignoring_quotes(line: Str, separator: csv.Separator) -> Row {
  line.split(separator).list().map(cell => Text(cell))
}
