// Finds the diameter, and with it whether the thread is inch or metric.
import ../parts/exact { Exact }
import ../parts/part { System, Thread }
import ../parts/threads
import ./codes
import ./figures { Figure }
import ./labels
import ./scan { Scan }
import ./words

const widest_inches = 6.0
const widest_millimeters = 150.0

// No unified thread is coarser, so "4-0.7" isn't four inches across.
const coarsest_tpi = 4.0

// Only a gauge thread that's written with a slash brings its spacing along.
data Candidate {
  start: Int,
  end: Int,
  system: System,
  diameter: Exact,
  spacing: Exact? = none,
  reason: Text,
}

pub fn read(edit line: Scan) -> Thread? {
  starts = codes.size_starts(line)
  last_length = starts.last_where(
    at => figures.read(line, at) is some(figure) and line.sign(figure.end) == :long
  )
  candidates = starts.filter_map(at => candidate_at(line, at, last_length))

  // In "#2 Phillips #8-32", the diameter is the one that the rest of a size follows.
  chosen = candidates.first_where(
    it => labels.size_goes_on(line, it.end) or is_surely_a_thread(line, it)
  ) else try candidates.first()
  start = if line.sign(chosen.start - 1) == :diameter { chosen.start - 1 } else { chosen.start }
  end = if line.sign(chosen.end) == :diameter { chosen.end + 1 } else { chosen.end }
  line.mark(start, end, :gives(:diameter))
  line.explain(:diameter, chosen.reason)
  Thread { system: chosen.system, diameter: chosen.diameter, spacing: chosen.spacing }
}

// `last_length` is where the last number that's called long begins.
fn candidate_at(line: Scan, at: Int, last_length: Int?) -> Candidate? {
  match labels.before(line, at) {
    some(:metric) if not is_m_of_a_code(line, at - 1) => return after_m(line, at)
    some(:gauge) => {
      found = slashed_gauge(line, at) else try labeled_gauge(line, at)
      return Candidate { ..found, start: at - 1 }
    }
    some(:times | :length) => return none
    else => {}
  }

  if slashed_gauge(line, at) is some(found) { return found }
  if words.can_follow_a_gauge(line.leftover_text(at + 1)) and labels.after(line, at + 1) == :gauge {
    return Candidate { ..try labeled_gauge(line, at), end: at + 2 }
  }

  figure = try figures.read(line, at)
  is_taken = ends_mixed_number(line, figure) or is_called_a_spacing(line, figure)
  if is_taken and not has_dashed_spacing(line, figure) { return none }
  if follows_its_diameter(line, figure) { return none }
  if shown_system(figure) is some(system) { return measured(line, figure, system, last_length) }
  by_its_spacing(line, figure) else gauge_by_context(line, figure)
}

fn ends_mixed_number(line: Scan, figure: Figure) -> Bool {
  codes.could_begin_size(line, figure.start - 1)
    and figures.read(line, figure.start - 1)?.end == figure.end
}

fn is_called_a_spacing(line: Scan, figure: Figure) -> Bool {
  if figure.form == :fraction or figure.unit == :inch { return false }
  (before, after) = (figure.start - 1, figure.end)
  words.is_pitch_prefix(line.leftover_text(before))
    or (line.sign(before) is some(:pitch | :tpi) and labels.side_of(line, before) == :right)
    or (words.is_spacing_label(line.leftover_text(after)) and labels.side_of(line, after) == :left)
}

// Whether this is the spacing of the number before it, as in "M3 0.5 x 16" or "1/2 13 x 3/4".
fn follows_its_diameter(line: Scan, figure: Figure) -> Bool {
  end = if line.sign(figure.start - 1) == :dash { figure.start - 1 } else { figure.start }
  across = figures.ending_at(line, end) else return false
  if figure.unit is not none or figure.form == :fraction { return false }
  if not codes.could_begin_size(line, across.start) { return false }

  // In `1" 8-32`, the inch is the length.
  is_inch_thread = is_standard_inch_thread(line, figure)
  could_be_tpi = not line.follows_comma(figure.start) and fits(across.amount, figure.amount, true)
  match labels.before(line, across.start) {
    some(:times | :length | :tpi | :pitch) => false
    some(:metric) => is_usual_pitch(across, figure)
    some(:gauge) => not is_inch_thread
      and labeled_gauge(line, across.start) is some(gauge)
      and threads.is_believable(:inch, gauge.diameter, figure.amount)
    _ if across.unit == :metric => is_usual_pitch(across, figure)
    else => not is_inch_thread and (is_usual_pitch(across, figure) or could_be_tpi)
  }
}

fn is_usual_pitch(across: Figure, pitch: Figure) -> Bool {
  across.unit != :inch and threads.is_usual(:metric, across.amount, pitch.amount)
}

fn is_standard_inch_thread(line: Scan, figure: Figure) -> Bool {
  if words.shows_an_inch_thread(line.text(figure.end)) { return true }
  spacing = spacing_after(line, figure) else return false
  as_gauge = labeled_gauge(line, figure.start)?.diameter else figure.amount
  [figure.amount, as_gauge].any(across => threads.is_standard(:inch, across, spacing.amount))
}

// Whatever stands before "1/4-20", it's a thread. A dash with spaces may only divide two phrases.
fn has_dashed_spacing(line: Scan, figure: Figure) -> Bool {
  line.is_tight_dash(figure.end) and line.is_number(figure.end + 1)
}

// The M in "B8M 1-8" belongs to the unknown grade.
fn is_m_of_a_code(line: Scan, at: Int) -> Bool {
  not line.is_joined(at + 1) and line.is_number(at - 1) and codes.ends_code(line, at)
}

fn after_m(line: Scan, at: Int) -> Candidate? {
  figure = try figures.simple(line, at)
  if figure.form == :fraction { return none }  // "M16/2" isn't M8.
  if figure.unit == :inch or not (1.0 <= figure.amount.roughly() <= widest_millimeters) {
    return none
  }

  Candidate {
    ..taken_as(figure, :metric, "M marks a metric thread, measured in millimeters."),
    start: at - 1,
  }
}

// A unit shows the system. So does a fraction, or a decimal that's too small to be metric.
pub fn shown_system(figure: Figure) -> System? {
  if figure.unit is some(unit) { return unit }
  if figure.form == :fraction or 0.0 < figure.amount.roughly() < 1.0 { :inch } else { none }
}

pub fn is_too_wide(figure: Figure) -> Bool {
  system = shown_system(figure) else return false
  figure.amount.roughly() > (if system == :inch { widest_inches } else { widest_millimeters })
}

// A measure by itself might be the length, so something has to mark it as the diameter.
fn measured(line: Scan, figure: Figure, system: System, last_length: Int?) -> Candidate? {
  is_labeled =
    labels.before(line, figure.start) == :diameter or labels.after(line, figure.end) == :diameter
  has_spacing = figures.simple(line, figure.end) is some(next)
    and threads.is_standard(system, figure.amount, next.amount)
  is_marked = is_labeled
    or has_spacing
    or labels.size_goes_on(line, figure.end)
    or length_comes_later(line, figure, last_length)
  if not is_marked or figure.amount.units == 0 or is_too_wide(figure) { return none }

  (fraction, decimal) = (figure.amount.as_fraction(), figure.amount.as_decimal())
  reason = if system == :metric {
    "A diameter in millimeters makes a metric thread."
  } else if threads.gauge_name(figure.amount) is some(name) {
    "An inch thread: {decimal} in is exactly gauge #{name}."
  } else if fraction != decimal {
    "An inch thread: {fraction} is exactly {decimal} in."
  } else {
    "A diameter in inches makes an inch thread."
  }

  taken_as(figure, system, reason)
}

// A bare number could be inches, a gauge or millimeters. The spacing after it fits only one.
fn by_its_spacing(line: Scan, figure: Figure) -> Candidate? {
  spacing = try spacing_after(line, figure)
  written = spacing.amount.as_decimal()
  is_dashed = line.sign(figure.end) == :dash
  if figure.amount.roughly() <= widest_inches and fits(figure.amount, spacing.amount, is_dashed) {
    return taken_as(
      figure,
      :inch,
      "{written} threads per inch is too coarse for a gauge, so this is inches.",
    )
  }

  if gauge(line, figure.start, "With {written} threads per inch, this is a gauge") is some(found)
      and fits(found.diameter, spacing.amount, is_dashed) {
    return found
  }

  if spacing.form != :decimal or not threads.is_believable(:metric, figure.amount, spacing.amount) {
    return none
  }

  if threads.standard(:metric, figure.amount).coarse is none { return none }
  taken_as(figure, :metric, "Only a metric thread has a spacing of {written}.")
}

// After an "x", the number could be a length, so there it has to be a standard spacing.
fn fits(diameter: Exact, spacing: Exact, is_dashed: Bool) -> Bool {
  if is_dashed {
    spacing.roughly() >= coarsest_tpi and threads.is_believable(:inch, diameter, spacing)
  } else {
    threads.is_standard(:inch, diameter, spacing)
  }
}

// Finds the 32 in "6-32" or "6 x 32 x 1/2". It finds nothing in "4 x 40" or "4 x 40 x 0.7", either
// of which could be an M4 that's 40 mm long.
fn spacing_after(line: Scan, figure: Figure) -> Figure? {
  spacing = try figures.simple(line, figure.end + 1)
  if spacing.unit is not none { return none }
  if line.sign(figure.end) == :dash { return spacing }
  if line.sign(figure.end) != :times or line.sign(spacing.end) != :times { return none }
  third = try figures.read(line, spacing.end + 1)
  could_be_pitch = third.form != :fraction
    and third.unit != :inch
    and threads.is_standard(:metric, figure.amount, third.amount)
  if could_be_pitch { none } else { spacing }
}

// "8 x 1-1/4" and "10 UNF" begin with gauges. From 1 to 3, such a number could as well be inches.
fn gauge_by_context(line: Scan, figure: Figure) -> Candidate? {
  if 1.0 <= figure.amount.roughly() <= 3.0 { return none }
  if words.shows_an_inch_thread(line.text(figure.end)) {
    return gauge(line, figure.start, "Before an inch series, this is a gauge")
  }

  if line.sign(figure.end) != :times { return none }
  length = try figures.read(line, figure.end + 1)
  if length.form != :fraction and length.unit != :inch { return none }
  gauge(line, figure.start, "Before a length in inches, this is a gauge")
}

// Some suppliers add an inch mark to 8/32.
fn slashed_gauge(line: Scan, at: Int) -> Candidate? {
  (diameter, spacing) = try figures.slashed_thread(line, at)
  written = line.tokens[at].text
  name = written.cut('/').0

  figure = try figures.with_unit(line, Figure {
    start: at,
    end: at + 1,
    amount: diameter,
    form: :fraction,
  })

  if is_really_a_fraction(line, figure) { return none }
  is_labeled = words.is_spacing_label(line.leftover_text(figure.end))
  reason = "{written} is a gauge and its standard spacing, and not a fraction: "
    + "#{name} is {diameter.as_decimal()} in."
  Candidate {
    ..taken_as(figure, :inch, reason),
    end: if is_labeled { figure.end + 1 } else { figure.end },
    spacing,
  }
}

// 8/32 is a quarter in "8/32 mm", "8/32 long", "1 8/32" and "8/32-20".
fn is_really_a_fraction(line: Scan, slashed: Figure) -> Bool {
  if slashed.unit == :metric or labels.is_called_long(line, slashed.end) { return true }
  if figures.read(line, slashed.start - 1) is some(mixed)
      and mixed.end == slashed.end
      and codes.could_begin_size(line, mixed.start)
      and (mixed.amount.roughly() <= widest_inches or labels.is_introduced(line, mixed.start)) {
    return true
  }

  if line.sign(slashed.end) != :dash { return false }
  next = figures.simple(line, slashed.end + 1) else return false
  if not next.amount.is_whole() or next.unit is not none or labels.is_called_long(line, next.end) {
    return false
  }

  // A number that's no spacing for the fraction or the gauge is a length, as in "8/32-1".
  as_fraction = figures.simple(line, slashed.start)?.amount else slashed.amount
  if not line.is_tight_dash(slashed.end)
      and figures.read(line, next.start) is some(mixed)
      and labels.is_called_long(line, mixed.end) {
    return threads.is_standard(:inch, as_fraction, next.amount)  // So is "10/32 - 8 1/2 long".
  }

  [as_fraction, slashed.amount].any(across => threads.is_believable(:inch, across, next.amount))
}

// A slashed gauge gives way to another diameter if it could be that one's length, as in "#10 8/32"
// or `8/32" 1/4-20`.
fn is_surely_a_thread(line: Scan, candidate: Candidate) -> Bool {
  if candidate.spacing is none { return false }
  if line.sign(candidate.start) == :gauge { return true }
  before = candidate.start - 1
  if line.is_number(before) or line.sign(before) is not none { return false }
  if line.tokens.get(before)?.role == :gives(:spacing) { return false }
  has_own_length = figures.read(line, candidate.end) is some(next)
    and shown_system(next) is not none
    and not labels.size_goes_on(line, next.end)
  has_own_length or line.sign(candidate.end - 1) != :unit(:inch)
}

fn labeled_gauge(line: Scan, at: Int) -> Candidate? { gauge(line, at, "This is a gauge number") }

fn gauge(line: Scan, at: Int, why: Str) -> Candidate? {
  name = line.tokens[at].text
  diameter = try threads.gauge_diameter(name)
  reason = "{why}: #{name} is {diameter.as_decimal()} in."
  Candidate { start: at, end: at + 1, system: :inch, diameter, reason }
}

fn taken_as(figure: Figure, system: System, reason: Str) -> Candidate {
  Candidate { start: figure.start, end: figure.end, system, diameter: figure.amount, reason }
}

// This is for a line such as "3/8 hex bolt, 2 inches long".
fn length_comes_later(line: Scan, figure: Figure, last_length: Int?) -> Bool {
  if line.sign(figure.end) is some(:long | :length) { return false }
  last_length is some(at) and at >= figure.end
}
