fn batch_of(text: Str) -> Batch {
  rows = split(text, guess_separator(text))
  read_lines(rows, guess_layout(rows))
}

fn descriptions(text: Str) -> List<Text> { batch_of(text).lines.map(line => line.description) }

test "a plain list keeps its commas and inch marks" {
  expect descriptions("SCREW,CAP,1/4\"-20\r\n\r\n  BOLT,HEX,M6 \rM8")
    == ["SCREW,CAP,1/4\"-20", "BOLT,HEX,M6", "M8"]
  expect descriptions("Description\n\"HHCS 1/4\"\" x 1\"") == ["HHCS 1/4\" x 1"]
  expect descriptions(" \n") == []
}

test "columns are found by their headings" {
  text = "Qty,Supplier code,Item description,Vendor,Bin\n40,A1,HHCS 1/4\" x 1,Acme,7"
  expect batch_of(text.replace(",", each(",", "\t", ";", "|"))) == Batch {
    lines: [Line { description: "HHCS 1/4\" x 1", supplier: "Acme", code: "A1", quantity: 40 }],
  }
}

test "without headings, only the longest column is taken" {
  expect batch_of("1001\tHHCS 1/4-20 x 1\t50").lines == [Line { description: "HHCS 1/4-20 x 1" }]
}

test "a quote that's never closed doesn't swallow the rows after it" {
  expect descriptions("Description,Qty\n\"M6 bolt,5\nM8 bolt,6") == ["\"M6 bolt", "M8 bolt"]
}

test "a ditto mark doesn't run cells or rows together" {
  text = "Supplier\tDescription\tQty\n\"\tM8\t6\n\"\tM10\t7\n\"\t1/4 x 1\"\t8"
  expect batch_of(text).lines
      .map(line => "{line.supplier}|{line.description}|{line.quantity else 0}")
    == [`"|M8|6`, `"|M10|7`, `"|1/4 x 1"|8`]
}

test "a ditto mark doesn't run a CSV file's cells or rows together" {
  text = "Supplier,Description,Qty\n\",M8,6\n\",M10,7\n\",1/4 x 1\",8"
  expect batch_of(text).lines
      .map(line => "{line.supplier}|{line.description}|{line.quantity else 0}")
    == [`"|M8|6`, `"|M10|7`, `"|1/4 x 1"|8`]
}

test "a quoted cell may still hold a line break or a tab" {
  expect descriptions("Description\tQty\n\"M6{each("\n", "\t")}zinc\"\t5\nM8\t6")
    == ["M6 zinc", "M8"]
}

test "a quote that's never closed doesn't break up the quoted cells of other rows" {
  expect descriptions("Supplier,Description\n\"Acme, Inc\",\"M6, zinc\"\nBest,\"M8")
    == ["M6, zinc", "\"M8"]
}

test "rows with trouble are counted" {
  batch = batch_of("Description,Qty\n,5\nM6,2 boxes\nM8,zinc,9\nM10,")
  expect (batch.lines.size, batch.undescribed, batch.odd_quantities, batch.overlong) == (3, 1, 2, 1)
}

test "a quantity is read only if it's plain" {
  expect read_quantity(each("1200", "1,200", "1200.00", "1200 PCS")) == 1200
  expect read_quantity(each("1.000", "1,5", "-3", "2 boxes", "", "9999999999999")) is none
}

test "no row is lost without being counted" (text: Text, separator: Separator) {
  rows = split(text, separator)
  layout = guess_layout(rows)
  batch = read_lines(rows, layout)
  expect batch.lines.size + batch.undescribed + (if layout.has_headings { 1 } else { 0 })
    == rows.size
}

// Each cell is picked from `cells`, and none is quoted or has a separator in it.
type Pick = Int where 0 <= it < 8

const cells: List<Text> = [
  "Acme",
  "M6",
  "M8 zinc",
  "7",
  `"`,
  `1/4 x 1"`,
  `"M6 bolt`,
  `1/2" x 2" hex`,
]

test "rows with stray quotes keep their cells, or the buyer is warned" (
  picks: List<(Pick, Pick, Pick)>,
) {
  separator = each(Separator.tab, :comma, :semicolon, :bar)
  rows: List<Row> =
    [["Supplier", "Description", "Code"]] + picks.map(((a, b, c)) => [a, b, c].map(it => cells[it]))
  text = rows.map(row => row.join("{Char(separator.byte else panic("it has one"))}")).join("\n")
  expect split(text, separator) == rows or is_warned_of(text, separator)
}

test "a well-formed file with a line for each row gets no warning" (picks: List<(Pick, Pick)>) {
  var writer = csv.Writer.for_programs(',')
  rows: List<Row> =
    [["Supplier, town", "Description"]] + picks.map(((a, b)) => [",{cells[a]}", "{cells[b]}, zinc"])
  for row in rows { writer.write_row(row) }
  text = writer.take_text()
  expect (split(text, :comma), is_warned_of(text, :comma)) == (rows, false)
}

// A spreadsheet quotes each of these, and doubles the quotes inside. A star is the separator.
const quoted_cells: List<Text> = [
  "rush\norder",
  "M6* zinc",
  `1/4 x 1"`,
  "one\n\nor two\nmore",
  "a*b\nc*d*e",
  "\nlate",
  "*x\ny",
  "7",
]

// Each cell is either quoted or written as it is.
type Cell = quoted(Pick) | bare(Pick)

fn byte_of(separator: Separator) -> Text { "{Char(separator.byte else panic("it has one"))}" }

fn held(cell: Cell, separator: Separator) -> Text {
  match cell {
    :quoted(pick) => quoted_cells[pick].replace("*", byte_of(separator))
    :bare(pick) => cells[pick]
  }
}

// The text of a sheet, and the rows that it stands for.
fn sheet(rows: [List<Cell>], separator: Separator) -> (Text, List<Row>) {
  lines = rows.map(row => {
    row
      .map(cell => {
        text = held(cell, separator)
        if cell is :quoted(_) { "\"{text.replace("\"", "\"\"")}\"" } else { text }
      })
      .join(byte_of(separator))
  })

  (lines.join("\n"), rows.map(row => row.map(it => held(it, separator).words().list().join(" "))))
}

fn is_warned_of(text: Str, separator: Separator) -> Bool {
  check_quotes(text, separator) != QuoteWarnings {}
}

const plain_row: List<Cell> = [:bare(0), :bare(1), :bare(3)]

test "stray quotes among quoted cells cost no row its cells, or the buyer is warned" (
  drawn: List<(Cell, Cell, Cell)>,
  plain_at: Size,
) {
  separator = each(Separator.tab, :comma, :semicolon, :bar)

  // It takes one sound row to show how wide the sheet is, but that needn't be the first.
  var rows: List<List<Cell>> = drawn.map(((a, b, c)) => [a, b, c])
  rows.insert(plain_at % (rows.size + 1), plain_row)
  (text, meant) = sheet(rows, separator)
  expect split(text, separator) == meant or is_warned_of(text, separator)
}

test "a ditto mark changes no other cell" (drawn: List<(Bool, Pick, Pick)>) {
  separator = each(Separator.tab, :comma, :semicolon, :bar)

  // The quote before a cell that begins with the separator is itself taken for a ditto mark.
  sound = [0, 1, 2, 3, 4, 5]
  var rows: List<List<Cell>> = [plain_row]
  for (is_ditto, a, b) in drawn {
    rows.push([:bare(if is_ditto { 4 } else { 0 }), :quoted(sound[a % 6]), :quoted(sound[b % 6])])
  }

  (text, meant) = sheet(rows, separator)
  expect split(text, separator) == meant
}

test "a ditto mark doesn't break up a heading of two lines" {
  text = "\"Order\nQty\",Description,Supplier\n5,M6,Acme\n6,M8,\""
  expect split(text, :comma)
    == [["Order Qty", "Description", "Supplier"], ["5", "M6", "Acme"], ["6", "M8", `"`]]
}

test "ditto marks and inch marks in whole rows bring no warning" {
  text = "Supplier,Description,Qty\n\",M8,6\n\",\"M10 zinc\",7\n\",1/4 x 1\",8"
  separator = each(Separator.tab, :comma)
  expect not is_warned_of(text.replace(",", byte_of(separator)), separator)
}

// Work that grew with the square of the rows would run far past the time limit.
test "ten thousand rows with stray quotes are read promptly" {
  rows = each("\",M6,5\nAcme,\"M8\nzinc\",6\n", "1\",7,\"M6\n\"M8,7,1\"\n")
  expect split("Supplier,Description,Qty\n{rows.repeat(5000)}", :comma).size == 10_001
}
