// Rules of thumb for the numbers that belong to a code, a type or an alloy, such as those in
// "AB10-32", "Type 1" and "6061". No size begins at one of them.
import ./figures { Figure }
import ./labels
import ./scan { Scan }
import ./words

pub fn could_begin_size(line: Scan, at: Int) -> Bool {
  line.is_number(at) and not is_inside_code(line, at) and not is_type_number(line, at)
}

// The positions at which a size could begin.
pub fn size_starts(line: Scan) -> List<Int> {
  var starts = List<Int>()
  for at in 0..line.tokens.size {
    if could_begin_size(line, at) { starts.push(at) }
  }

  starts
}

// Whether the number is the tail of something that wasn't understood, as in "AB10-32" or "18-8".
pub fn is_inside_code(line: Scan, at: Int) -> Bool {
  if not line.is_joined(at) { return false }
  if line.sign(at - 1) == :dash { return line.is_joined(at - 1) and line.is_number(at - 2) }
  line.leftover(at - 1) is not none and line.sign(at - 1) is none
}

// Finds each leftover W. A Whitworth size is still a size, so its W is hidden while that's read, or
// it would make a code of "W3/8".
pub fn whitworth_letters(line: Scan) -> List<Int> {
  line.positions(token => token.role == :leftover and token.text == "W")
}

// The 1 in "Type 1 3/4" or "A325-1 3/4" is no part of the size. The one in "Type 1-3/4" is, since
// it touches the rest.
fn is_type_number(line: Scan, at: Int) -> Bool {
  hangs_on_code = line.is_tight_dash(at - 1) and ends_code(line, at - 2)
  if not hangs_on_code and not follows_type_word(line, at) { return false }
  touches_more = line.is_joined(at + 1) and (line.sign(at + 1) != :dash or line.is_joined(at + 2))
  figures.number(line, at)?.form == :whole and not touches_more
}

// This is true of the 1 in "Type 1", "Gr.1" and "TYPE-1", but not in "marine grade, 1".
pub fn follows_type_word(line: Scan, at: Int) -> Bool {
  before = if line.sign(at - 1) == :dash { at - 2 } else { at - 1 }
  words.names_a_type(line.text(before)) and not line.follows_comma(at)
}

// Whether the token ends a code, such as A325, B8M or B, and not a word or a size.
pub fn ends_code(line: Scan, at: Int) -> Bool {
  token = line.tokens.get(at) else return false
  if token.kind == :word and line.is_joined(at) and line.tokens[at - 1].kind == :number {
    return ends_code(line, at - 1)
  }

  match token.role {
    :leftover if token.kind == :number => is_inside_code(line, at)
    :leftover => token.text.size == 1 and line.sign(at) is none
    :gives(:diameter | :spacing | :length) => false
    else => token.text[0].is_digit()
  }
}

// A large whole number, such as 6061, is no size unless a sign makes it one.
pub fn could_be_alloy(line: Scan, figure: Figure) -> Bool {
  figure.form == :whole
    and figure.unit is none
    and figure.amount.roughly() >= 100.0
    and not labels.is_measurement(line, figure.start, figure.end)
}
