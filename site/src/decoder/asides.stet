// Finds measures of something other than the whole bolt, such as its thread length or the width of
// its head. The stages that read the size are kept from seeing them.
import ./figures { Figure }
import ./labels
import ./scan { Scan }
import ./words

// Returns the positions of those measures' tokens, and of their labels.
pub fn find(line: Scan) -> List<Int> {
  var positions = List<Int>()
  for at, token in line.tokens {
    if token.role != :filler or line.follows_comma(at + 1) { continue }
    found = if words.thread.has(token.text) {
      thread_length(line, at)
    } else if words.head.has(token.text) or token.text == "DRIVE" {
      width(line, at)
    } else {
      none
    }

    (start, end) = found else continue
    for inside in start..end {
      if line.leftover(inside) is not none { positions.push(inside) }
    }
  }

  positions
}

// Finds `thread length 1"` or `1" THD LG`.
fn thread_length(line: Scan, word: Int) -> (Int, Int)? {
  label = word + 1
  if line.sign(label) is not some(:length | :long) { return none }

  // The word ends the phrase before it in "left-hand thread" and "coarse thread".
  if line.tokens.get(word - 1)?.role is some(:gives(:feature | :spacing))
      and not line.follows_comma(word) {
    return none
  }

  if line.sign(label) == :length and lone_figure(line, label + 1) is some(after) {
    return (label, after.end)
  }

  before = try figures.ending_at(line, word)
  is_in_a_size = line.sign(before.start - 1) is some(:times | :dash | :metric | :gauge)
  if is_in_a_size or line.follows_comma(word) { none } else { (before.start, label + 1) }
}

// Finds `head dia 10mm` or `drive size 5mm`. In `hex head 1"`, the inch is the bolt's length.
fn width(line: Scan, word: Int) -> (Int, Int)? {
  has_size = line.tokens.get(word + 1)?.text == "SIZE"
  if not has_size and word > 0 and not line.follows_comma(word) { return none }
  has_label = has_size or line.sign(word + 1) is some(:diameter | :length)
  figure = try lone_figure(line, if has_label { word + 2 } else { word + 1 })
  if figure.unit is none { none } else { (word + 1, figure.end) }
}

// A figure that's no piece of a size, and has no label after it.
fn lone_figure(line: Scan, at: Int) -> Figure? {
  figure = try figures.read(line, at)
  if line.follows_comma(at) { return none }
  if line.follows_comma(figure.end) { return figure }
  has_label = line.sign(figure.end) is some(:long | :diameter | :tpi | :pitch)
  if has_label or labels.size_goes_on(line, figure.end) { none } else { figure }
}
