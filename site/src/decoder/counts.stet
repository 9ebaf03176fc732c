// Suppliers put counts beside a size, where they can pass for a piece of a mixed number.
import ./scan { Doubt, Scan }
import ./words

// The 100/1000 in "x 2 100/1000" may be box and case counts, or a tenth of an inch.
pub fn doubt_length(line: Scan) -> Doubt? {
  (first, after) = try line.span(:length)

  // Counts that make no mixed number, such as 50/600, are still left over after the length.
  next = if line.sign(after) == :dash { after + 1 } else { after }
  end = if line.is_number(next) and are_box_and_case(line, next) { next + 1 } else { after }
  if not any at in first..end { are_box_and_case(line, at) } { return none }

  why = "The fraction could be box and case counts. If it's a measure, write it as a decimal."
  Doubt(:length, scan.between(first, end), why)
}

// The 16 in "Pack of 4 3/8-16" is no spacing for 4-3/8, which suggests that the 4 is a count.
pub fn doubt_diameter(line: Scan) -> Doubt? {
  (first, after) = try line.span(:diameter)
  fraction = first + try line.tokens[first..after].find_where(token => token.text.has('/'))
  whole = try whole_before(line, fraction)
  has_odd_spacing = words.sign_for(line.text(after - 1)) != :diameter
    and line.sign(after) == :dash
    and line.is_number(after + 1)
  if whole < first or not (has_odd_spacing or are_box_and_case(line, fraction)) { return none }

  why = "One of these numbers could be a count. A dash with no spaces joins a mixed number."
  Doubt(:diameter, scan.between(whole, fraction + 1), why)
}

// The line with the count that put its diameter in doubt hidden.
pub fn other_way(line: Scan, doubt: Doubt) -> Scan {
  var without_count = copy line
  without_count.hide([doubt.positions[0]])
  without_count
}

// Whether it's like the 100/1000 in "2 100/1000". Nobody measures in such fractions.
pub fn are_box_and_case(line: Scan, at: Int) -> Bool {
  whole_before(line, at) is not none
    and line.tokens[at].text.split('/').list() is [top, bottom]
    and [top, bottom].all(it => not it.has('.') and (it.ends_with("0") or it.ends_with("5")))
}

// The position of the whole number that stands across a space from the fraction at `at`.
fn whole_before(line: Scan, at: Int) -> Int? {
  fraction = try line.tokens.get(at)
  if fraction.kind != :number or not fraction.text.has('/') { return none }
  if fraction.gap is :punctuation | :comma { return none }
  whole = if line.tokens.get(at - 1)?.kind == :dash { at - 2 } else { at - 1 }
  is_whole = (try line.tokens.get(whole)).text.bytes.all(byte => byte.is_digit())
  is_apart = line.tokens[whole + 1..at + 1].any(token => token.gap != :nothing)
  if is_whole and is_apart { whole } else { none }
}
