// What the signs beside a number say about it. A label such as "length" or "pitch" may come before
// its number or after it, so between two numbers this looks for evidence of which one it's for.
import ../parts/threads
import ./figures { Figure }
import ./scan { Scan }
import ./words { Sign }

// Which side of a label its number is on.
pub type Side = left | right | unsure

// The sign before the number that begins at `start`, unless it belongs to the number before that.
pub fn before(line: Scan, start: Int) -> Sign? {
  if is_label(line, start - 1) and side_of(line, start - 1) == :left {
    none
  } else {
    line.sign(start - 1)
  }
}

// The sign after the number that ends at `end`, unless it belongs to the next number.
pub fn after(line: Scan, end: Int) -> Sign? {
  if is_label(line, end) and side_of(line, end) == :right { none } else { line.sign(end) }
}

// "#" and "P" always come before their number, and "long" always comes after.
fn is_label(line: Scan, at: Int) -> Bool {
  line.sign(at) is some(:diameter | :length | :tpi)
    or words.is_pitch_in_full(line.leftover_text(at))
    or words.can_follow_a_gauge(line.leftover_text(at))
}

pub fn side_of(line: Scan, label: Int) -> Side {
  if not line.is_number(label + 1) { return :left }
  left = figures.ending_at(line, label) else return :right
  if line.follows_comma(label) and not line.follows_comma(label + 1) { return :right }

  // With no unit, the number may be a grade or a code, as in "316 length 2".
  is_bare = left.unit is none and line.sign(label) is some(:diameter | :length)
  is_right_taken = has_sign_after(line, label + 1)
  if line.follows_comma(label + 1) and not line.follows_comma(label) {
    return if is_bare and not is_right_taken { :unsure } else { :left }
  }

  if line.sign(label) is some(:pitch | :tpi) {
    if is_the_spacing(line, left) { return :left }
    if is_the_diameter(line, left) { return :right }
  }

  match (has_sign_before(line, left), is_right_taken) {
    (true, false) => :right
    (false, true) if not is_bare => :left
    else => :unsure
  }
}

// The 20 is the spacing in "1/4-20 TPI 6", and in `1/4 x 20 TPI 6"`.
fn is_the_spacing(line: Scan, left: Figure) -> Bool {
  if line.is_tight_dash(left.start - 1) { return true }
  figures.read(line, left.end + 1) is some(right)
    and (right.unit == :inch or right.form == :fraction)
    and not has_sign_after(line, right.start)
}

// In "3mm pitch 0.5 x 6", the label is followed by a usual spacing for the number before it.
fn is_the_diameter(line: Scan, left: Figure) -> Bool {
  right = figures.simple(line, left.end + 1) else return false
  if line.sign(left.start - 1) == :metric {
    right.unit != :inch and threads.is_usual(:metric, left.amount, right.amount)
  } else {
    right.unit is none and threads.is_standard(left.unit else :inch, left.amount, right.amount)
  }
}

// In "length 4 mm pitch 3 dia 24 mm", each label's side settles that of the next.
const labels_in_a_size = 3

fn has_sign_before(line: Scan, figure: Figure) -> Bool {
  var start = figure.start
  for _ in 0..labels_in_a_size {
    if not is_label(line, start - 1) { break }
    if line.follows_comma(start) { return false }
    if line.follows_comma(start - 1) { return true }
    start = figures.ending_at(line, start - 1)?.start else return true
  }

  line.sign(start - 1) is some(:times | :metric | :gauge | :pitch)
    or line.is_tight_dash(start - 1)
    or figures.slashed_thread(line, start) is not none
}

fn has_sign_after(line: Scan, number: Int) -> Bool {
  var start = number
  for _ in 0..labels_in_a_size {
    if figures.slashed_thread(line, start) is not none { return true }
    end = figures.read(line, start)?.end else return false
    if line.follows_comma(end) { return false }
    if not is_label(line, end) {
      return line.sign(end) is some(:long | :threads) or size_goes_on(line, end)
    }

    if not line.is_number(end + 1) or line.follows_comma(end + 1) { return true }
    start = end + 1
  }

  false
}

// Whether what begins at `start` is brought in as a length.
pub fn is_introduced(line: Scan, start: Int) -> Bool {
  before(line, start) is some(:times | :length)
}

// Whether what ends at `end` is called a length. In "316 length 2", the word belongs to the 2.
pub fn is_called_long(line: Scan, end: Int) -> Bool {
  line.sign(end) == :long or (line.sign(end) == :length and side_of(line, end) == :left)
}

// Whether a sign beside these tokens makes a measurement of them, as in "x 304" or "304 mm".
pub fn is_measurement(line: Scan, start: Int, end: Int) -> Bool {
  is_led = match line.sign(start - 1) {
    some(:times | :metric) => true
    some(:length) => line.sign(start - 2) is not some(:unit(_))  // "1 inch length" has its number.
    some(:dash) => line.is_joined(start - 1) and line.leftover(start - 2) is not none
    else => false
  }

  is_followed = match line.sign(end) {
    some(:unit(_) | :other_unit) => true
    some(:dash) => line.sign(end + 1) is some(:unit(_))
    some(:long) => true
    some(:length) => not line.is_number(end + 1)
    else => false
  }

  (is_led and not line.follows_comma(start)) or (is_followed and not line.follows_comma(end))
}

// Whether another number, or a series such as UNC, is tied on at this position.
pub fn size_goes_on(line: Scan, at: Int) -> Bool {
  (line.sign(at) is some(:dash | :times) and line.is_number(at + 1))
    or line.tokens.get(at)?.role == :gives(:spacing)
}
