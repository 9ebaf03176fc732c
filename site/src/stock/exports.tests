// Pastes drawn stock lists, and reads both exports back by their headings.
import random { Rng }
import ../catalog { one_of }
import ../decoder/helpers { trade }
import ../parts/part { Part }
import ../suppliers
import ./cutting
import ./importing
import ./workspace { Workspace }

// A row of the buyer's spreadsheet, by heading, and the part that it's for.
data Stocked { cells: Row, part: Part, is_whole: Bool }
type Row = Map<Text, Text>

const pasted_headings: List<Text> = ["Supplier", "Stock code", "Description", "Quantity"]

// There are few parts, suppliers and codes, so that lines often repeat.
fn draw_stock(edit rng: Rng) -> List<Stocked> {
  var fasteners = List<catalog.Fastener>(), stock = List<Stocked>()
  for _ in 0..4 { fasteners.push(catalog.draw(edit rng)) }

  for _ in 0..rng.between(1, 30) {
    (fastener, gap) = (catalog.pick(edit rng, fasteners), catalog.draw_gap(edit rng))
    var line = Stocked { cells: Map(), part: fastener.part(gap), is_whole: gap is none }
    line.cells["Description"] = suppliers.word(edit rng, fastener, gap, :chained).text
    if rng.chance(0.1) {
      line.cells["Description"] = one_of(edit rng, "Shop towels|=SUM(A:A)|-|'quoted'")
      (line.part, line.is_whole) = (Part {}, false)
    }

    // A lone inch mark is a ditto mark.
    line.cells["Supplier"] = one_of(edit rng, `Acme|Acme, Inc.|Müller; Söhne|"Best" Bolts|@home|"|`)
    line.cells["Stock code"] = one_of(edit rng, "007|1E5|3-4|A2|+44|=A1|'7|4006381333931|")
    line.cells["Quantity"] =
      one_of(edit rng, "{rng.below(5000)}|{rng.below(5000)}|0|1000000000000|")
    for _ in 0..(if rng.chance(0.1) { 2 } else { 1 }) { stock.push(line) }
  }

  stock
}

// Writes a CSV file, or tabs with no quoting, as some programs put on the clipboard.
fn written_out(edit rng: Rng, stock: [Stocked]) -> Text {
  var headings = pasted_headings + ["Bin"]
  rng.shuffle(edit headings)
  rows =
    [headings] + stock.map(line => headings.map(heading => Text(line.cells.get(heading) else "12")))
  if rng.chance(0.3) {
    return rows.map(row => row.join("\t")).join(one_of(edit rng, "\n|\r\n|\n\n"))
  }

  var writer = csv.Writer.for_programs(catalog.pick<csv.Separator>(edit rng, [',', ';', '|', '\t']))
  for row in rows { writer.write_row(row) }
  writer.take_text()
}

fn pasted(text: Str) -> Analysis {
  rows = cutting.cut(text, importing.guess_separator(text)).rows
  var saved = Workspace {}
  _ = saved.apply(:add_lines(importing.read_lines(rows, importing.guess_layout(rows)).lines))
  analysis.analyze(saved.lines, trade)
}

fn read_back(file: Str) -> List<Row> {
  var reader = csv.named_reader(file, ','), rows = List<Row>()
  while reader.next() {
    rows.push(Map.of(reader.names, name => (name, csv.unescape_formula(reader.get(name) else ""))))
  }

  rows
}

fn cell(row: Row, heading: Str) -> Text { row.get(heading) else panic("the column is there") }
fn own_cells(row: Row) -> List<Text> { pasted_headings.map(heading => cell(row, heading)) }

// The numbers of the lines that are the same part as this one, if there are two or more.
fn group_of(line: Stocked, stock: [Stocked]) -> List<Int> {
  numbers =
    List.filled_by(stock.size, at => Int(at + 1)).filter(it => stock[it - 1].part == line.part)
  if line.is_whole and numbers.size >= 2 { numbers } else { [] }
}

test "every pasted line is exported once, with its own cells and its own part" (seed: u64) {
  var rng = random.new(seed)
  stock = draw_stock(edit rng)
  rows = read_back(uniform_descriptions(pasted(written_out(edit rng, stock))))
  expect rows.map(own_cells) == stock.map(line => own_cells(line.cells))
  for at, row in rows {
    part = stock[at].part
    is_grouped = not group_of(stock[at], stock).is_empty()
    expect cell(row, "Line") == "{at + 1}"
    expect cell(row, "Uniform description")
      == if part == Part {} { "" } else { wording.describe(part) }
    expect (cell(row, "Match") == "Same part", cell(row, "Group") != "") == (is_grouped, is_grouped)
    expect (cell(row, "To confirm") == "") == (stock[at].is_whole or part == Part {})
    expect cell(row, "Thread system") == (part.system()?.name else "unknown")
    for attribute in Attribute.all {
      blank = if attribute is :grade | :drive | :feature { "" } else { "unknown" }
      expect cell(row, attribute.label) == (wording.value(part, attribute) else blank)
    }
  }
}

test "each group is exported whole and together, with its number and its total" (seed: u64) {
  var rng = random.new(seed)
  stock = draw_stock(edit rng)
  analyzed = pasted(written_out(edit rng, stock))
  (rows, all_lines) = (read_back(groups(analyzed)), read_back(uniform_descriptions(analyzed)))
  expected = Set.of(stock.map(line => group_of(line, stock)).filter(it => not it.is_empty())).keys()
  expect rows.size == expected.sum(numbers => Int(numbers.size))

  for numbers in expected {
    start =
      rows.find_where(row => cell(row, "Line") == "{numbers[0]}") else panic("a group is missing")
    quantities = numbers.filter_map(number => cell(stock[number - 1].cells, "Quantity").to_int())
    for nth, number in numbers {
      (row, line) = (rows[start + nth], stock[number - 1])
      expect (cell(row, "Line"), own_cells(row)) == ("{number}", own_cells(line.cells))
      expect cell(row, "Uniform description") == wording.describe(line.part)
      expect cell(row, "Group") == cell(all_lines[number - 1], "Group")
      expect rows.count(other => cell(other, "Group") == cell(row, "Group")) == numbers.size
      expect "{cell(row, "Combined quantity")}/{cell(row, "Lines with no quantity")}"
        == if nth == 0 { "{quantities.sum()}/{numbers.size - quantities.size}" } else { "/" }
    }
  }
}
