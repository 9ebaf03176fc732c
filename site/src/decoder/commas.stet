// A comma between digits, with no space, may be a decimal point. This finds the measures that could
// then be half of a number. It has to wait for the dictionary, since the comma in "x 12,8.8" only
// divides a length from a class.
import ../parts/part { System }
import ./codes
import ./figures
import ./scan { Scan }

pub const why =
  "The comma could be a decimal point, or divide two numbers. A point or a space settles it."

// If the measure from `first` up to `after` runs into leftover digits through a comma, this gives
// the positions that take in both.
pub fn overrun(line: Scan, first: Int, after: Int, system: System?) -> (Int, Int)? {
  runs_on = line.tokens[after - 1].kind == :number
    and line.is_number(after)
    and line.gap_before(after) == ","
  runs_back = could_be_decimals(line, first, after, system)
  if not runs_on and not runs_back { return none }

  start = if runs_back { first - 1 } else { first }
  end = if runs_on { figures.simple(line, after)?.end else (after + 1) } else { after }
  (start, end)
}

// No bolt or rod is this long, so `6061,1" long` is an alloy and a length.
const too_many_inches = 200.0

// Whether these tokens could be the decimals of a leftover number before them.
fn could_be_decimals(line: Scan, start: Int, end: Int, system: System?) -> Bool {
  if line.tokens[start].kind != :number { return false }
  if line.gap_before(start) != "," or not codes.could_begin_size(line, start - 1) { return false }
  whole = figures.simple(line, start - 1) else return false
  if whole.form != :whole or (system == :inch and whole.amount.roughly() >= too_many_inches) {
    return false
  }

  line.tokens[start..end].all(token => not token.text.has('/') and not token.text.has('.'))
}
