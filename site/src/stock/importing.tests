fn batch_of(text: Str) -> Batch {
  rows = cutting.cut(text, guess_separator(text)).rows
  read_lines(rows, guess_layout(rows))
}

fn descriptions(text: Str) -> List<Text> { batch_of(text).lines.map(line => line.description) }

test "a plain list keeps its commas and inch marks" {
  expect descriptions("SCREW,CAP,1/4\"-20\r\n\r\n  BOLT,HEX,M6 \rM8")
    == ["SCREW,CAP,1/4\"-20", "BOLT,HEX,M6", "M8"]
  expect descriptions("Description\n\"HHCS 1/4\"\" x 1\"") == ["HHCS 1/4\" x 1"]
  expect descriptions(" \n") == []
}

test "columns are found by their headings" {
  text = "Qty,Supplier code,Item description,Vendor,Bin\n40,A1,HHCS 1/4\" x 1,Acme,7"
  expect batch_of(text.replace(",", each(",", "\t", ";", "|"))) == Batch {
    lines: [Line { description: "HHCS 1/4\" x 1", supplier: "Acme", code: "A1", quantity: 40 }],
  }
}

test "without headings, only the longest column is taken" {
  expect batch_of("1001\tHHCS 1/4-20 x 1\t50").lines == [Line { description: "HHCS 1/4-20 x 1" }]
}

test "a quote that's never closed doesn't swallow the rows after it" {
  expect descriptions("Description,Qty\n\"M6 bolt,5\nM8 bolt,6") == ["\"M6 bolt", "M8 bolt"]
}

test "a ditto mark doesn't run cells or rows together" {
  text = "Supplier\tDescription\tQty\n\"\tM8\t6\n\"\tM10\t7\n\"\t1/4 x 1\"\t8"
  expect batch_of(text).lines
      .map(line => "{line.supplier}|{line.description}|{line.quantity else 0}")
    == [`"|M8|6`, `"|M10|7`, `"|1/4 x 1"|8`]
}

test "a ditto mark doesn't run a CSV file's cells or rows together" {
  text = "Supplier,Description,Qty\n\",M8,6\n\",M10,7\n\",1/4 x 1\",8"
  expect batch_of(text).lines
      .map(line => "{line.supplier}|{line.description}|{line.quantity else 0}")
    == [`"|M8|6`, `"|M10|7`, `"|1/4 x 1"|8`]
}

test "a quoted cell may still hold a line break or a tab" {
  expect descriptions("Description\tQty\n\"M6{each("\n", "\t")}zinc\"\t5\nM8\t6")
    == ["M6 zinc", "M8"]
}

test "a quote that's never closed doesn't break up the quoted cells of other rows" {
  expect descriptions("Supplier,Description\n\"Acme, Inc\",\"M6, zinc\"\nBest,\"M8")
    == ["M6, zinc", "\"M8"]
}

test "rows with trouble are counted" {
  batch = batch_of("Description,Qty\n,5\nM6,2 boxes\nM8,zinc,9\nM10,")
  expect (batch.lines.size, batch.undescribed, batch.odd_quantities, batch.overlong) == (3, 1, 2, 1)
}

test "a quantity is read only if it's plain" {
  expect read_quantity(each("1200", "1,200", "1200.00", "1200 PCS")) == 1200
  expect read_quantity(each("1.000", "1,5", "-3", "2 boxes", "", "9999999999999")) is none
}

test "no row is lost without being counted" (text: Text, separator: Separator) {
  rows = cutting.cut(text, separator).rows
  layout = guess_layout(rows)
  batch = read_lines(rows, layout)
  expect batch.lines.size + batch.undescribed + (if layout.has_headings { 1 } else { 0 })
    == rows.size
}
