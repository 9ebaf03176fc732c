// A label such as "length" or "pitch" may come before its number or after it. Where it stands
// between two numbers, this looks for evidence of which one it belongs to.
import ../parts/threads
import ./scan { Figure, Scan }
import ./words { Sign }

// Which side of a label its number is on.
pub type Side = left | right | unsure

// The sign before the number that begins at `start`, unless it belongs to the number before that.
pub fn before(line: Scan, start: Int) -> Sign? {
  if is_label(line, start - 1) and side_of(line, start - 1) == :left {
    none
  } else {
    line.sign(start - 1)
  }
}

// The sign after the number that ends at `end`, unless it belongs to the next number.
pub fn after(line: Scan, end: Int) -> Sign? {
  if is_label(line, end) and side_of(line, end) == :right { none } else { line.sign(end) }
}

// "#" and "P" always come before their number, and "long" always comes after.
fn is_label(line: Scan, at: Int) -> Bool {
  line.sign(at) is some(:diameter | :length | :tpi)
    or words.is_pitch_in_full(line.leftover_text(at))
    or words.can_follow_a_gauge(line.leftover_text(at))
}

pub fn side_of(line: Scan, label: Int) -> Side {
  if not line.is_number(label + 1) { return :left }
  left = line.figure_ending_at(label) else return :right
  if line.follows_comma(label) and not line.follows_comma(label + 1) { return :right }

  // With no unit, the number may be a grade or a code, as in "316 length 2".
  is_bare = left.unit is none and line.sign(label) is some(:diameter | :length)
  is_right_taken = has_sign_after(line, label + 1)
  if line.follows_comma(label + 1) and not line.follows_comma(label) {
    return if is_bare and not is_right_taken { :unsure } else { :left }
  }

  if line.sign(label) is some(:pitch | :tpi) {
    if is_the_spacing(line, left) { return :left }
    if is_the_diameter(line, left) { return :right }
  }

  match (has_sign_before(line, left), is_right_taken) {
    (true, false) => :right
    (false, true) if not is_bare => :left
    else => :unsure
  }
}

// The 20 is the spacing in "1/4-20 TPI 6", and in `1/4 x 20 TPI 6"`.
fn is_the_spacing(line: Scan, left: Figure) -> Bool {
  if line.is_tight_dash(left.start - 1) { return true }
  line.figure(left.end + 1) is some(right)
    and (right.unit == :inch or right.form == :fraction)
    and not has_sign_after(line, right.start)
}

// In "3mm pitch 0.5 x 6", the label is followed by a usual spacing for the number before it.
fn is_the_diameter(line: Scan, left: Figure) -> Bool {
  right = line.simple_figure(left.end + 1) else return false
  if line.sign(left.start - 1) == :metric {
    right.unit != :inch and threads.is_usual(:metric, left.amount, right.amount)
  } else {
    right.unit is none and threads.is_standard(left.unit else :inch, left.amount, right.amount)
  }
}

// In "length 4 mm pitch 3 dia 24 mm", each label's side settles that of the next.
const labels_in_a_size = 3

fn has_sign_before(line: Scan, figure: Figure) -> Bool {
  var start = figure.start
  for _ in 0..labels_in_a_size {
    if not is_label(line, start - 1) { break }
    if line.follows_comma(start) { return false }
    if line.follows_comma(start - 1) { return true }
    start = line.figure_ending_at(start - 1)?.start else return true
  }

  line.sign(start - 1) is some(:times | :metric | :gauge | :pitch)
    or line.is_tight_dash(start - 1)
    or line.slashed_thread(start) is not none
}

fn has_sign_after(line: Scan, number: Int) -> Bool {
  var start = number
  for _ in 0..labels_in_a_size {
    if line.slashed_thread(start) is not none { return true }
    end = line.figure(start)?.end else return false
    if line.follows_comma(end) { return false }
    if not is_label(line, end) {
      return line.sign(end) is some(:long | :threads) or line.size_goes_on(end)
    }

    if not line.is_number(end + 1) or line.follows_comma(end + 1) { return true }
    start = end + 1
  }

  false
}
