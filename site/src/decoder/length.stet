// Finds the length, among the numbers that the thread didn't take.
import ../parts/part { Length, System }
import ./codes
import ./figures { Figure }
import ./labels
import ./scan { Scan }
import ./words

pub fn read(edit line: Scan, system: System?) -> Length? {
  candidates = codes.size_starts(line)
    .filter_map(at => figures.read(line, at))
    .filter(it => it.amount.units > 0 and not codes.could_be_alloy(line, it))
  thread_end = line.tokens.find_last_where(token => token.role is :gives(:diameter | :spacing))
  figure = candidates.first_where(
    it => labels.is_introduced(line, it.start) or labels.is_called_long(line, it.end)
  ) else try candidates.first_where(it => stands_as_length(line, it, thread_end))
  if system == :metric and could_be_two_lengths(line, figure) { return none }
  unit = try unit_of(figure, system)

  if labels.is_called_long(line, figure.end) {
    line.mark(figure.end, figure.end + 1, :gives(:length))
  }

  if labels.is_introduced(line, figure.start) { line.mark(figure.start - 1, figure.start, :filler) }
  line.mark(figure.start, figure.end, :gives(:length))
  line.explain(:length, reason(figure, unit, system))
  Length(figure.amount, unit)
}

// Once there's a thread, a number with a unit will do, or a fraction right after the thread.
// `thread_end` is the position of the thread's last token.
fn stands_as_length(line: Scan, figure: Figure, thread_end: Int?) -> Bool {
  // In `7/16" hex` or `3/4" thread`, it's something else that's being measured.
  if line.tokens.get(figure.end) is some(next)
      and next.gap is :nothing | :space
      and words.owns_the_measure_before(next.text) {
    return false
  }

  if is_a_tool_size(line, figure) or is_alone_in_brackets(line, figure) { return false }
  last = thread_end else return false
  follows_thread = last == figure.start - (if line.sign(figure.start - 1) == :dash { 2 } else { 1 })
  figure.unit is not none or (figure.form == :fraction and follows_thread)
}

// As in "5mm allen" or "7/16 in. wrench".
fn is_a_tool_size(line: Scan, figure: Figure) -> Bool {
  next = line.tokens.get(figure.end) else return false
  (next.role == :gives(:drive) or next.text == "WRENCH")
    and (next.gap is :nothing | :space or line.gap_before(figure.end).trim() == ".")
}

fn is_alone_in_brackets(line: Scan, figure: Figure) -> Bool {
  // In `(1 1/2")`, the fraction is no more the length than the whole is.
  start = figures.ending_at(line, figure.end)?.start else figure.start
  (before, after) = (line.gap_before(start), line.gap_before(figure.end))
  (before.has('(') or before.has('[')) and (after.has(')') or after.has(']'))
}

// "M12 x 100/40" is 100 mm long with 40 mm of thread, and not two and a half inches.
fn could_be_two_lengths(line: Scan, figure: Figure) -> Bool {
  line.tokens[figure.start].text.has('/')
    and figure.amount.roughly() >= 1.0
    and figure.unit != :inch
}

pub fn unit_of(figure: Figure, system: System?) -> System? {
  if figure.unit is some(unit) { unit } else if figure.form == :fraction { :inch } else { system }
}

fn reason(figure: Figure, unit: System, system: System?) -> Text {
  (fraction, decimal) = (figure.amount.as_fraction(), figure.amount.as_decimal())
  if (system else unit) != unit {
    return "It isn't in the thread's unit. An inch is exactly 25.4 mm."
  }

  if unit == :inch and fraction != decimal { return "{fraction} is exactly {decimal} in." }
  if figure.unit is none {
    "It has no unit, so it takes the thread's."
  } else {
    "It gives its own unit."
  }
}
