// Finds the thread spacing: threads per inch, or a metric pitch.
import ../parts/exact { Exact }
import ../parts/part { System, Thread }
import ../parts/threads
import ./codes
import ./counts
import ./figures { Figure }
import ./labels
import ./scan { Doubt, Scan }
import ./words

// `thread` is what the diameter's stage found, and this returns it with the spacing added.
pub fn read(edit line: Scan, thread: Thread?) -> Thread? {
  if thread is some(slashed) and slashed.spacing is some(count) {
    line.explain(
      :spacing,
      "The number after the slash is the spacing: {count.as_decimal()} turns to the inch.",
    )
    return thread
  }

  // A label that seemed to be another number's is still used if that one is no spacing.
  found = codes.size_starts(line).filter_map(at => labeled(line, at, thread))
  if (found.first_where(it => owns_its_label(line, it.0)) else found.first())
      is some((figure, system)) {
    return accept(edit line, thread else Thread { system }, figure)
  }

  known = try thread
  if spacing_or_length(line, known) is some(mixed) {
    why = "could be one length, or a spacing and a length. An x before the length settles it."
    line.leave_unread(doubt_about(line, mixed.start, mixed.end, why))
    return known
  }

  figure = unlabeled(line, known) else return known
  if third_measure(line, known, figure) is some(third) {
    why = "could begin with the spacing or with the length. A dash before a spacing settles it."
    line.leave_unread(doubt_about(line, figure.start - 1, third.end, why))
    return known
  }

  accept(edit line, known, figure)
}

// Its reason begins with the tokens themselves.
fn doubt_about(line: Scan, start: Int, end: Int, why: Str) -> Doubt {
  Doubt(:spacing, scan.between(start, end), "{line.spelling(start, end)} {why}")
}

fn accept(edit line: Scan, thread: Thread, figure: Figure) -> Thread {
  if line.sign(figure.start - 1) is some(:dash | :times) {
    line.mark(figure.start - 1, figure.start, :filler)
  }

  line.mark(figure.start, figure.end, :gives(:spacing))
  amount = figure.amount.as_decimal()
  line.explain(:spacing, match thread.system {
    :inch => "An inch thread is counted: {amount} turns to the inch."
    :metric => "A metric thread is measured: {amount} mm from crest to crest."
  })

  Thread { ..thread, spacing: figure.amount }
}

// Reads "20 TPI", "20 threads per inch", "1.25 pitch" or "P1.25", if it suits the diameter.
fn labeled(line: Scan, at: Int, thread: Thread?) -> (Figure, System)? {
  var figure = try spacing_figure(line, at)
  end = figure.end
  var system = thread?.system else figure.unit else System.metric
  match (line.sign(end), line.sign(end + 1), line.sign(end + 2)) {
    (some(:tpi), _, _) => (figure.end, system) = (end + 1, :inch)
    (some(:threads), some(:per), some(:unit(:inch))) => (figure.end, system) = (end + 3, :inch)
    _ if line.sign(at - 1) == :tpi => (figure.start, system) = (at - 1, :inch)
    _ if line.sign(at - 1) == :pitch => figure.start = at - 1
    (some(:pitch), _, _) if words.is_pitch_in_full(line.text(end)) => figure.end = end + 1
    else => return none
  }

  if suits(thread else Thread { system }, figure) and (thread?.system else system) == system {
    (figure, system)
  } else {
    none
  }
}

// The figure takes in its label, at one end or the other.
fn owns_its_label(line: Scan, figure: Figure) -> Bool {
  if line.is_number(figure.start) {
    labels.after(line, figure.end - 1) is not none
  } else {
    labels.before(line, figure.start + 1) is not none
  }
}

// With no label, the spacing has to be told from the length by where it stands and by its size.
fn unlabeled(line: Scan, thread: Thread) -> Figure? {
  (diameter, after) = (try thread.diameter, try after_diameter(line))
  candidates = codes.size_starts(line)
    .filter_map(at => spacing_figure(line, at))
    .filter(it => suits(thread, it))
  if line.sign(after) == :dash
      and candidates.first_where(it => it.start == after + 1) is some(dashed) {
    return if is_a_phrase_about_length(line, thread, dashed) { none } else { dashed }
  }

  in_size = candidates.filter(it => {
    (it.start == after or line.sign(it.start - 1) == :times)
      and figures.read(line, it.start) == it
      and not labels.is_called_long(line, it.end)
  })

  // `1" x 14 x 8` has a fine thread, but `1" x 14` is 14 inches long.
  familiar = in_size.first_where(it => {
    threads.is_standard(thread.system, diameter, it.amount)
      or (is_usual(thread, it) and line.sign(it.end) == :times)
  })

  familiar else in_size.first_where(it => {
    // An odd spacing is still plain in "1/4 x 32 x 1" or "M10 x 1.25", but not in "1/2 x 12".
    line.sign(it.end) == :times or (thread.system == :metric and line.sign(it.start - 1) == :times)
  })
}

fn after_diameter(line: Scan) -> Int? {
  (try line.tokens.find_last_where(token => token.role == :gives(:diameter))) + 1
}

// The dash in "M36 - 4 mm long" or "1.5 dia - 2 1/2 long" only divides two phrases.
fn is_a_phrase_about_length(line: Scan, thread: Thread, dashed: Figure) -> Bool {
  not line.is_tight_dash(dashed.start - 1)
    and labels.is_called_long(line, figures.read(line, dashed.start)?.end else dashed.end)
    and (dashed.unit is not none or not is_usual(thread, dashed))
}

// A bolt is seldom more than this many diameters long.
const most_slender = 32.0

fn is_too_slender(thread: Thread, length: Figure) -> Bool {
  thread.diameter is some(diameter) and length.amount.roughly() > most_slender * diameter.roughly()
}

// Whether the bolt would be shorter than it's wide, if just the 1/2 in "3/4-10-1/2" were its
// length.
fn is_too_short(thread: Thread, mixed: Figure, count: Figure) -> Bool {
  thread.diameter is some(diameter) and mixed.amount.units - count.amount.units < diameter.units
}

// Finds the 3 in "3/4 x 12 x 3". Twelve is an odd spacing there, and may well be the length of an
// anchor bolt with a 3-inch hook.
fn third_measure(line: Scan, thread: Thread, second: Figure) -> Figure? {
  if thread.system != :inch or is_usual(thread, second) or is_too_slender(thread, second) {
    return none
  }

  if line.sign(second.start - 1) != :times or line.sign(second.end) != :times { return none }
  figures.read(line, second.end + 1)
}

// Finds a mixed number that could be read in two ways, as in "3/4 10 1/2" or "3/4 - 10 1/2".
fn spacing_or_length(line: Scan, thread: Thread) -> Figure? {
  after = try after_diameter(line)
  if thread.system != :inch or line.follows_comma(after) { return none }

  is_dashed = line.sign(after) == :dash
  mixed = try figures.read(line, if is_dashed { after + 1 } else { after })
  count = try spacing_figure(line, mixed.start)
  if count == mixed or not suits(thread, count) { return none }
  if line.sign(count.end) == :dash and not line.is_tight_dash(count.end) and is_dashed {
    return none
  }

  is_settled = if not is_dashed {
    not is_usual(thread, count) or labels.is_called_long(line, mixed.end)
  } else if line.is_tight_dash(after) {
    (is_usual(thread, count) or is_too_slender(thread, mixed))
      and not (line.is_joined(count.end) and is_too_short(thread, mixed, count))
  } else if is_usual(thread, count) {
    is_too_slender(thread, mixed)
  } else {
    labels.is_called_long(line, mixed.end)
  }

  if is_settled { none } else { mixed }
}

fn is_usual(thread: Thread, figure: Figure) -> Bool {
  thread.diameter is some(diameter) and threads.is_usual(thread.system, diameter, figure.amount)
}

// The only spacing that's a mixed number is 4-1/2. In "1/4-20 1/2", the half is the length.
fn spacing_figure(line: Scan, at: Int) -> Figure? {
  if figures.read(line, at) is some(mixed)
      and mixed.amount == exact.read("4.5")
      and not counts.are_box_and_case(line, mixed.end - 1) {
    mixed
  } else {
    figures.simple(line, at)
  }
}

fn suits(thread: Thread, figure: Figure) -> Bool {
  is_well_formed = match thread.system {
    :inch =>
      figure.unit is none and (figure.amount.is_whole() or figure.amount == exact.read("4.5"))
    :metric => figure.unit != :inch and figure.form != :fraction and figure.amount.roughly() <= 6.0
  }

  diameter = thread.diameter else return is_well_formed and figure.amount.units > 0
  is_well_formed and threads.is_believable(thread.system, diameter, figure.amount)
}

// This is for a line with no series. From half an inch up, bolts are as many inches long as they
// have turns to the inch, so the 16 in "3/4 x 16" could be either.
pub fn doubt_lone_number(line: Scan) -> Doubt? {
  diameter = try line.part.diameter()
  if line.part.has(:length) { return none }
  if line.part.system() != :inch or 2 * diameter.units < exact.scale { return none }

  (start, end) = try line.span(:spacing)
  follows_x = words.sign_for(line.text(start - 1)) == :times
  is_labeled = line.tokens[start..end].any(token => token.kind == :word)
    or line.tokens.any(token => words.is_spacing_label(token.text))

  // "1/2 x 13 x 3 ft" gives a length, though it couldn't be read.
  has_third = line.sign(end) == :times and line.is_number(end + 1)
  if not follows_x or is_labeled or has_third { return none }

  why = "could be the spacing or the length. Add “TPI” or “long” to settle it."
  doubt_about(line, start, end, why)
}
