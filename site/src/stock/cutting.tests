fn rows_of(text: Str, separator: Separator) -> List<Row> { cut(text, separator).rows }

// Each cell is picked from `cells`, and none is quoted or has a separator in it.
type Pick = Int where 0 <= it < 8

const cells: List<Text> = [
  "Acme",
  "M6",
  "M8 zinc",
  "7",
  `"`,
  `1/4 x 1"`,
  `"M6 bolt`,
  `1/2" x 2" hex`,
]

test "rows with stray quotes keep their cells, or the buyer is warned" (
  picks: List<(Pick, Pick, Pick)>,
) {
  separator = each(Separator.tab, :comma, :semicolon, :bar)
  rows: List<Row> =
    [["Supplier", "Description", "Code"]] + picks.map(((a, b, c)) => [a, b, c].map(it => cells[it]))
  text = rows.map(row => row.join("{Char(separator.byte else panic("it has one"))}")).join("\n")
  expect rows_of(text, separator) == rows or is_warned_of(text, separator)
}

test "a well-formed file with a line for each row gets no warning" (picks: List<(Pick, Pick)>) {
  var writer = csv.Writer.for_programs(',')
  rows: List<Row> =
    [["Supplier, town", "Description"]] + picks.map(((a, b)) => [",{cells[a]}", "{cells[b]}, zinc"])
  for row in rows { writer.write_row(row) }
  text = writer.take_text()
  expect (rows_of(text, :comma), is_warned_of(text, :comma)) == (rows, false)
}

// A spreadsheet quotes each of these, and doubles the quotes inside. A star is the separator.
const quoted_cells: List<Text> = [
  "rush\norder",
  "M6* zinc",
  `1/4 x 1"`,
  "one\n\nor two\nmore",
  "a*b\nc*d*e",
  "\nlate",
  "*x\ny",
  "7",
]

// Each cell is either quoted or written as it is.
type Cell = quoted(Pick) | bare(Pick)

fn byte_of(separator: Separator) -> Text { "{Char(separator.byte else panic("it has one"))}" }

fn held(cell: Cell, separator: Separator) -> Text {
  match cell {
    :quoted(pick) => quoted_cells[pick].replace("*", byte_of(separator))
    :bare(pick) => cells[pick]
  }
}

// The text of a sheet, and the rows that it stands for.
fn written_out(rows: [List<Cell>], separator: Separator) -> (Text, List<Row>) {
  lines = rows.map(row => {
    row
      .map(cell => {
        text = held(cell, separator)
        if cell is :quoted(_) { "\"{text.replace("\"", "\"\"")}\"" } else { text }
      })
      .join(byte_of(separator))
  })

  (lines.join("\n"), rows.map(row => row.map(it => held(it, separator).words().list().join(" "))))
}

fn is_warned_of(text: Str, separator: Separator) -> Bool {
  cut(text, separator).warnings != QuoteWarnings {}
}

const plain_row: List<Cell> = [:bare(0), :bare(1), :bare(3)]

test "stray quotes among quoted cells cost no row its cells, or the buyer is warned" (
  drawn: List<(Cell, Cell, Cell)>,
  plain_at: Size,
) {
  separator = each(Separator.tab, :comma, :semicolon, :bar)

  // It takes one sound row to show how wide the sheet is, but that needn't be the first.
  var rows: List<List<Cell>> = drawn.map(((a, b, c)) => [a, b, c])
  rows.insert(plain_at % (rows.size + 1), plain_row)
  (text, meant) = written_out(rows, separator)
  expect rows_of(text, separator) == meant or is_warned_of(text, separator)
}

test "a ditto mark changes no other cell" (drawn: List<(Bool, Pick, Pick)>) {
  separator = each(Separator.tab, :comma, :semicolon, :bar)

  // The quote before a cell that begins with the separator is itself taken for a ditto mark.
  sound = [0, 1, 2, 3, 4, 5]
  var rows: List<List<Cell>> = [plain_row]
  for (is_ditto, a, b) in drawn {
    rows.push([:bare(if is_ditto { 4 } else { 0 }), :quoted(sound[a % 6]), :quoted(sound[b % 6])])
  }

  (text, meant) = written_out(rows, separator)
  expect rows_of(text, separator) == meant
}

test "a ditto mark doesn't break up a heading of two lines" {
  text = "\"Order\nQty\",Description,Supplier\n5,M6,Acme\n6,M8,\""
  expect rows_of(text, :comma)
    == [["Order Qty", "Description", "Supplier"], ["5", "M6", "Acme"], ["6", "M8", `"`]]
}

test "a first row that a stray may have cut short is pointed out" {
  sheet = cut("\",x\ny\",7\nAcme,M8,6", :comma)
  expect sheet.rows == [[`"`, "x"], [`y"`, "7"], ["Acme", "M8", "6"]]
  expect sheet.warnings == QuoteWarnings { doubtful: [`",x`] }
}

test "ditto marks and inch marks in whole rows bring no warning" {
  text = "Supplier,Description,Qty\n\",M8,6\n\",\"M10 zinc\",7\n\",1/4 x 1\",8"
  separator = each(Separator.tab, :comma)
  expect not is_warned_of(text.replace(",", byte_of(separator)), separator)
}

// Work that grew with the square of the rows would run far past the time limit.
test "ten thousand rows with stray quotes are read promptly" {
  rows = each("\",M6,5\nAcme,\"M8\nzinc\",6\n", "1\",7,\"M6\n\"M8,7,1\"\n")
  expect rows_of("Supplier,Description,Qty\n{rows.repeat(5000)}", :comma).size == 10_001
}
