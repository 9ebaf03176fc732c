// The first stage cuts a description into words, numbers and dashes. Suppliers leave spaces out, so
// "M6X20SS" is five tokens.
import unicode
import ../parts/part { Attribute }
import ./commas
import ./words

pub type Kind = word | number | dash

// What stands between a token and the one before it. A semicolon counts as a comma.
pub type Gap = nothing | space | punctuation | comma

// What the later stages have made of a token. It's hidden only for a while, and never in a reading.
pub type Role = leftover | filler | conflict | gives(Attribute) | hidden

// `start` and `end` are its bytes in the description, and `text` is its plain, upper-case spelling.
pub data Token { kind: Kind, text: Text, start: Size, end: Size, gap: Gap, role: Role = :leftover }

// This many bytes have room for a padded "mm length: 1".
pub const lookahead = 40

pub fn split(description: Str) -> List<Token> {
  var tokens = List<Token>(), gap = Gap.punctuation, at = 0
  while first_char(description[at..]) is some(char) {
    rest = description[at..]
    (kind, size) = measure_token(description[..at], rest, char, tokens)
    if kind is some(found) {
      var text = spelling(rest[..size])

      // "W/" is short for "with", but a W alone can mean Whitworth or a washer.
      if text == "W" and rest.get(size) == '/' { text.add("/") }
      tokens.push(Token {
        // 18/8 is a stainless grade wherever it stands.
        kind: if text == "18/8" { :word } else { found },
        text,
        start: at,
        end: at + size,
        gap,
      })

      gap = :nothing
    } else if char is ',' | ';' {
      gap = :comma
    } else if gap is :nothing | :space {
      gap = if is_blank(char) { :space } else { :punctuation }
    }

    at += size
  }

  tokens
}

// Returns the kind and the size of what `rest` starts with. A separator has no kind.
fn measure_token(done: Str, rest: Str, char: Char, before: [Token]) -> (Kind?, Int) {
  if char.is_digit() {
    return (:number, commas.decimal_size(rest, before) else number_size(rest))
  }

  if char == '.' and has_digit_at(rest, 1) {
    return match read_point(done, rest, before) {
      :decimal => (:number, number_size(rest))
      :full_stop => (none, 1)
      :unsure => (:word, number_size(rest))  // As a word, it's left over.
    }
  }

  if is_letter(char) { return (:word, word_size(rest)) }
  if rest.starts_with("''") { return (:word, 2) }

  kind: Kind? = match char {
    '¼'..='¾' | '⅐'..='⅞' => :number
    '-' | '‐'..='―' | '−' => :dash
    ',' | ';' | ':' | '.' | '/' | '_' | '&' | '+' | '=' | '|' | '(' | ')' | '[' | ']' => none
    else => if is_blank(char) { none } else { :word }
  }

  (kind, rest.first_chars(1).size)
}

// In "6MMX20" and "1/4UNCX1", the X isn't part of the word.
fn word_size(rest: Str) -> Int {
  word = unicode.split_prefix_where(rest, is_letter).0
  if word.bytes.last() is not some('X' | 'x') { return word.size }
  before_x = word[..word.size - 1]
  if words.can_touch_an_x(before_x.upper_ascii()) { before_x.size } else { word.size }
}

// The point in "x.75" starts a number, the one in "GR.5" ends an abbreviation, and the one in
// "DIA.5" could do either.
type Point = decimal | full_stop | unsure

fn read_point(done: Str, rest: Str, before: [Token]) -> Point {
  last = before.last() else return :decimal
  if last.end != done.size or last.kind != :word { return :decimal }
  label = words.sign_for(last.text)
  if label == :times or words.is_pitch_prefix(last.text) { return :decimal }

  // The symbol in "Ø.5" is no abbreviation, as DIA is.
  if words.diameter_symbols.any(symbol => done.ends_with(symbol)) { return :decimal }
  if words.owns_its_point(last.text) { return :full_stop }

  (digits, tail) = unicode.split_prefix_where(rest[1..], char => char.is_digit())
  after = tail.first_bytes(lookahead).upper_ascii()
  unit = unicode.split_prefix_where(after.trim(), is_letter).0
  if unit.trim_suffix("X") == words.millimeters or number_size(rest) > 1 + digits.size {
    return :full_stop
  }

  // A diameter with three digits is in thousandths of an inch.
  if label == :diameter and digits.size >= 3 { return :decimal }
  if begins_with_fraction(after.trim_prefix("-").trim()) { return :full_stop }
  is_a_measure = label is some(:diameter | :length)
    or words.sign_for(unit) is some(:unit(:inch) | :long)
    or words.sign_for(spelling(after.trim().first_chars(1))) == :unit(:inch)
  if is_a_measure { :unsure } else { :full_stop }
}

fn begins_with_fraction(text: Str) -> Bool {
  first_char(text) is some('¼'..='¾' | '⅐'..='⅞')
    or (has_digit_at(text, 0) and text[..number_size(text)].has('/'))
}

fn number_size(rest: Str) -> Int {
  var size = 1
  loop {
    while has_digit_at(rest, size) { size += 1 }
    mark = rest[size..].first_chars(1)
    if mark is not "." | "/" | "\u{2044}" or not has_digit_at(rest, size + mark.size) {
      return size
    }

    size += mark.size
  }
}

// A number has a comma in it only if that was taken for a decimal point.
fn spelling(written: Str) -> Text {
  if words.for_symbol(written) is some(word) { return word }
  if written.bytes.all(byte => byte < 128) { return written.upper_ascii().replace(",", ".") }
  unicode.upper(unicode.nfkc(written)).replace("\u{2044}", "/")
}

fn first_char(text: Str) -> Char? {
  var rest = text
  rest.next_char()
}

pub fn has_digit_at(text: Str, at: Int) -> Bool { text.get(at) is some('0'..='9') }

pub fn is_letter(char: Char) -> Bool { unicode.is_letter(char) }

fn is_blank(char: Char) -> Bool {
  char.is_space()
    or char is '\u{a0}' | '\u{2000}'..='\u{200f}' | '\u{202f}' | '\u{3000}' | '\u{feff}'
}
