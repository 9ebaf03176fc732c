// Turns a sheet's rows into stock lines, and guesses which column holds what.
import unicode
import ./cutting { Separator }
import ./quoting { Row }
import ./workspace { Line, Quantity }

// What a column holds.
pub table Use | label: Str {
  description | "Description"
  supplier    | "Supplier"
  code        | "Stock code"
  quantity    | "Quantity"
  unused      | "Leave out"
}

// `uses` has an item for each column.
pub data Layout { has_headings: Bool, uses: List<Use> }

// Descriptions are full of commas, so only tabs are trusted without a heading to back them.
pub fn guess_separator(text: Str) -> Separator {
  lines = text.lines().filter(line => not line.is_blank())
  if lines.count(line => line.has('\t')) * 2 > lines.size { return :tab }
  first = lines.first() else return :nothing
  Separator.all.first_where(
    separator => cutting.cut(first, separator).rows.any(row => row.size > 1 and is_heading(row))
  ) else :nothing
}

fn is_heading(row: Row) -> Bool { row.any(cell => use_of_heading(cell) == :description) }

fn use_of_heading(cell: Str) -> Use {
  if cell.bytes.any(byte => byte.is_digit()) { return :unused }
  lower = cell.lower_ascii()
  uses = unicode.split_where(lower, char => not unicode.is_letter(char)).map(use_of_word)

  // "Supplier code" is a code, and "Item description" is a description.
  for use in [Use.description, Use.quantity, Use.code, Use.supplier] {
    if uses.has(use) { return use }
  }

  :unused
}

table use_of_word(word: Str) -> Use {
  "description" or "descriptions" or "desc"   => :description
  "quantity" or "qty" or "usage" or "pieces"  => :quantity
  "code" or "sku" or "item" or "part" or "pn" => :code
  "supplier" or "vendor"                      => :supplier
  else                                        => :unused
}

pub fn guess_layout(rows: [Row]) -> Layout {
  width = rows.map(row => row.size).max() else 0
  var layout = Layout {
    has_headings: rows.first() is some(row) and is_heading(row),
    uses: List.filled(width, Use.unused),
  }

  if layout.has_headings {
    for column, cell in reverse rows[0] { layout.assign(column, use_of_heading(cell)) }
  } else if width > 0 {
    // Without headings, a column of numbers could be codes or quantities, so the buyer has to say.
    sizes = List.filled_by(width, column => rows.sum(row => Int(row.get(column)?.size else 0)))
    layout.assign(sizes.find_where(size => size == sizes.max()) else 0, :description)
  }

  layout
}

// Only one column can have each use.
pub fn Layout.assign(edit self, column: Int, use: Use) {
  for edit other in @uses {
    if other == use { other = :unused }
  }

  @uses[column] = use
}

// The lines, and how many rows had each kind of trouble.
pub data Batch {
  lines: List<Line> = [],
  undescribed: Int = 0,
  odd_quantities: Int = 0,
  overlong: Int = 0,
}

pub fn read_lines(rows: [Row], layout: Layout) -> Batch {
  // Each row that has a description becomes one line, in order, and the others are counted.
  spec below_headings = if layout.has_headings and rows.size > 0 { rows[1..] } else { rows }
  claim are_lines_of(result.lines, below_headings, layout)
  claim result.lines.size + result.undescribed == below_headings.size

  var batch = Batch {}
  body = rows[min(rows.size, if layout.has_headings { 1 } else { 0 })..]
  for at, row in body {
    invariant are_lines_of(batch.lines, body[..at], layout)

    description = layout.cell(row, :description)
    if description.is_empty() {
      batch.undescribed += 1
      continue
    }

    count = layout.cell(row, :quantity)
    quantity = read_quantity(count)
    if quantity is none and not count.is_empty() { batch.odd_quantities += 1 }
    if layout.has_headings and row.size > rows[0].size { batch.overlong += 1 }
    batch.lines.push(Line {
      description,
      supplier: layout.cell(row, :supplier),
      code: layout.cell(row, :code),
      quantity,
    })
  }

  batch
}

spec fn are_lines_of(lines: [Line], rows: [Row], layout: Layout) -> Bool {
  described = rows.filter(row => layout.cell(row, :description) != "")
  lines.size == described.size and every at, row in described {
    lines[at].description == layout.cell(row, :description)
      and lines[at].supplier == layout.cell(row, :supplier)
      and lines[at].code == layout.cell(row, :code)
      and lines[at].quantity == read_quantity(layout.cell(row, :quantity))
  }
}

fn Layout.cell(self, row: Row, use: Use) -> Text { row.get(@uses.find(use) else return "") else "" }

// Reads "1200", "1,200", "1200.00" or "50 pcs". It won't guess at "1.000", "1,5" or "2 boxes".
fn read_quantity(cell: Str) -> Quantity? {
  lower = cell.lower_ascii()
  digits = lower.trim_suffix("pcs").trim_suffix("ea").trim().trim_suffix(".00").trim_suffix(".0")
  number = try digits.replace(",", "").parse_digits(10)
  if digits.has(',') and digits != number.with_commas() { none } else { Quantity.of(number) }
}
