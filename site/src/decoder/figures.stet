// Reads the numbers among the leftover tokens, each with its unit.
import ../parts/exact { Exact }
import ../parts/part { System }
import ../parts/threads
import ./codes
import ./labels
import ./scan { Scan }

pub type Form = whole | decimal | fraction

// A number with its unit, if it has one. It covers the tokens from `start` up to `end`.
pub data Figure { start: Int, end: Int, amount: Exact, form: Form, unit: System? = none }

// Reads one number, so that "20-1/2" gives 20.
pub fn simple(line: Scan, at: Int) -> Figure? { with_unit(line, try number(line, at)) }

// Reads a mixed number too, such as "1-1/2" or "1 1/2".
pub fn read(line: Scan, at: Int) -> Figure? {
  first = try number(line, at)
  with_unit(line, mixed_number(line, first) else first)
}

// The longest figure, such as 1-1/2-inch, has five tokens.
pub fn ending_at(line: Scan, end: Int) -> Figure? {
  if line.leftover(end - 1) is none { return none }
  for start in end - 5..end {
    if read(line, start) is some(figure) and figure.end == end { return figure }
  }

  none
}

// Reads just the digits, without a unit.
pub fn number(line: Scan, at: Int) -> Figure? {
  if not line.is_number(at) { return none }
  text = line.tokens[at].text
  amount = try exact.read(text)
  form: Form = if text.has('/') { :fraction } else if text.has('.') { :decimal } else { :whole }
  if is_run_together(text) or is_stainless_ratio(line, at) { return none }
  Figure { start: at, end: at + 1, amount, form }
}

// "11/2" is more likely 1-1/2 than five and a half, but either would be a guess.
fn is_run_together(number: Str) -> Bool {
  (top, some(bottom)) = number.cut('/') else return false
  tail = exact.read("{top.last_bytes(1)}/{bottom}") else return false
  whole = exact.read(number) else return false
  tail.units < exact.scale < whole.units and tail.as_fraction().ends_with("/{bottom}")
}

// These stainless grades are left for the buyer to teach, but they can be fractions too.
fn is_stainless_ratio(line: Scan, at: Int) -> Bool {
  line.tokens[at].text is "18/10" | "18/12" and not labels.is_measurement(line, at, at + 1)
}

fn mixed_number(line: Scan, whole: Figure) -> Figure? {
  part = try number(line, if line.sign(whole.end) == :dash { whole.end + 1 } else { whole.end })
  if whole.form != :whole or part.form != :fraction { return none }
  if part.amount.units >= exact.scale { return none }
  if line.tokens[part.start].gap is :punctuation | :comma { return none }
  if is_thread_count(line, whole) or codes.could_be_alloy(line, whole) { return none }
  units = try exact.Units.of(whole.amount.units + part.amount.units)
  Figure { start: whole.start, end: part.end, amount: Exact { units }, form: :fraction }
}

// "TPI: 16 3/8" is two numbers, but "TPI: 4 1/2" is one, and so is what follows "20 TPI".
fn is_thread_count(line: Scan, whole: Figure) -> Bool {
  line.sign(whole.start - 1) == :tpi
    and not line.is_number(whole.start - 2)
    and whole.amount.roughly() > 4.0
}

pub fn with_unit(line: Scan, figure: Figure) -> Figure? {
  at = if line.sign(figure.end) == :dash { figure.end + 1 } else { figure.end }
  match line.sign(at) {
    some(:unit(:inch)) if line.sign(at + 1) == :times and is_gauge_spacing(line, figure) => Figure {
      ..figure,
      end: at + 1,
    }
    some(:unit(unit)) => Figure { ..figure, end: at + 1, unit }
    some(:other_unit) => none
    else => figure
  }
}

// The 32 in `8-32" x 1/2"` is a gauge's spacing, and not a number of inches.
fn is_gauge_spacing(line: Scan, figure: Figure) -> Bool {
  line.sign(figure.start - 1) == :dash
    and line.tokens.get(figure.start - 2) is some(gauge)
    and threads.gauge_diameter(gauge.text) is some(diameter)
    and threads.is_standard(:inch, diameter, figure.amount)
}

// Hardware and electrical suppliers write #8-32 as 8/32. This gives the diameter and the spacing.
pub fn slashed_thread(line: Scan, at: Int) -> (Exact, Exact)? {
  (name, some(count)) = line.tokens[at].text.cut('/') else return none
  (diameter, spacing) = (try threads.gauge_diameter(name), try exact.read(count))
  if threads.is_standard(:inch, diameter, spacing) { (diameter, spacing) } else { none }
}
