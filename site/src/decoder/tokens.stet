// The first stage cuts a description into words, numbers and dashes. Suppliers leave spaces out, so
// "M6X20SS" is five tokens.
import unicode
import ../parts/part { Attribute }
import ./words

pub type Kind = word | number | dash

// What stands between a token and the one before it. A semicolon counts as a comma.
pub type Gap = nothing | space | punctuation | comma

// What the later stages have made of a token. It's hidden only for a while, and never in a reading.
pub type Role = leftover | filler | conflict | gives(Attribute) | hidden

// `start` and `end` are its bytes in the description, and `text` is its plain, upper-case spelling.
pub data Token { kind: Kind, text: Text, start: Size, end: Size, gap: Gap, role: Role = :leftover }

// This many bytes have room for a padded "mm length: 1".
const lookahead = 40

// No part of a metric size comes this many tokens after its M.
const lookback = 60

pub fn split(description: Str) -> List<Token> {
  var tokens = List<Token>(), gap = Gap.punctuation, at = 0
  while first_char(description[at..]) is some(char) {
    rest = description[at..]
    (kind, size) = measure_token(description[..at], rest, char, tokens)
    if kind is some(found) {
      var text = spelling(rest[..size])

      // "W/" is short for "with", but a W alone can mean Whitworth or a washer.
      if text == "W" and rest.get(size) == '/' { text.add("/") }
      tokens.push(Token {
        // 18/8 is a stainless grade wherever it stands.
        kind: if text == "18/8" { :word } else { found },
        text,
        start: at,
        end: at + size,
        gap,
      })

      gap = :nothing
    } else if char is ',' | ';' {
      gap = :comma
    } else if gap is :nothing | :space {
      gap = if is_blank(char) { :space } else { :punctuation }
    }

    at += size
  }

  tokens
}

// Returns the kind and the size of what `rest` starts with. A separator has no kind.
fn measure_token(done: Str, rest: Str, char: Char, before: [Token]) -> (Kind?, Int) {
  if char.is_digit() {
    return (:number, decimal_comma_size(rest, before) else number_size(rest))
  }

  if char == '.' and has_digit_at(rest, 1) {
    return match read_point(done, rest, before) {
      :decimal => (:number, number_size(rest))
      :full_stop => (none, 1)
      :unsure => (:word, number_size(rest))  // As a word, it's left over.
    }
  }

  if is_letter(char) { return (:word, word_size(rest)) }
  if rest.starts_with("''") { return (:word, 2) }

  kind: Kind? = match char {
    '¼'..='¾' | '⅐'..='⅞' => :number
    '-' | '‐'..='―' | '−' => :dash
    ',' | ';' | ':' | '.' | '/' | '_' | '&' | '+' | '=' | '|' | '(' | ')' | '[' | ']' => none
    else => if is_blank(char) { none } else { :word }
  }

  (kind, rest.first_chars(1).size)
}

// In "6MMX20" and "1/4UNCX1", the X isn't part of the word.
fn word_size(rest: Str) -> Int {
  word = unicode.split_prefix_where(rest, is_letter).0
  if word.bytes.last() is not some('X' | 'x') { return word.size }
  before_x = word[..word.size - 1]
  if words.can_touch_an_x(before_x.upper_ascii()) { before_x.size } else { word.size }
}

// The point in "x.75" starts a number, the one in "GR.5" ends an abbreviation, and the one in
// "DIA.5" could do either.
type Point = decimal | full_stop | unsure

fn read_point(done: Str, rest: Str, before: [Token]) -> Point {
  last = before.last() else return :decimal
  if last.end != done.size or last.kind != :word { return :decimal }
  label = words.sign_for(last.text)
  if label == :times or words.is_pitch_prefix(last.text) { return :decimal }

  // The symbol in "Ø.5" is no abbreviation, as DIA is.
  if words.diameter_symbols.any(symbol => done.ends_with(symbol)) { return :decimal }
  if words.owns_its_point(last.text) { return :full_stop }

  (digits, tail) = unicode.split_prefix_where(rest[1..], char => char.is_digit())
  after = tail.first_bytes(lookahead).upper_ascii()
  unit = unicode.split_prefix_where(after.trim(), is_letter).0
  if unit.trim_suffix("X") == words.millimeters or number_size(rest) > 1 + digits.size {
    return :full_stop
  }

  // A diameter with three digits is in thousandths of an inch.
  if label == :diameter and digits.size >= 3 { return :decimal }
  if begins_with_fraction(after.trim_prefix("-").trim()) { return :full_stop }
  is_a_measure = label is some(:diameter | :length)
    or words.sign_for(unit) is some(:unit(:inch) | :long)
    or words.sign_for(spelling(after.trim().first_chars(1))) == :unit(:inch)
  if is_a_measure { :unsure } else { :full_stop }
}

fn begins_with_fraction(text: Str) -> Bool {
  first_char(text) is some('¼'..='¾' | '⅐'..='⅞')
    or (has_digit_at(text, 0) and text[..number_size(text)].has('/'))
}

fn number_size(rest: Str) -> Int {
  var size = 1
  loop {
    while has_digit_at(rest, size) { size += 1 }
    mark = rest[size..].first_chars(1)
    if mark is not "." | "/" | "\u{2044}" or not has_digit_at(rest, size + mark.size) {
      return size
    }

    size += mark.size
  }
}

// The comma in "M8x1,25" is a decimal point, but those in "M6x20,8.8" and "1/4-20x1,18-8" aren't.
// So it counts only in a small number, within a metric size.
fn decimal_comma_size(rest: Str, before: [Token]) -> Int? {
  if rest[0] is not '0'..='5' or rest.get(1) != ',' or not has_digit_at(rest, 2) { return none }
  size = if has_digit_at(rest, 3) { 4 } else { 3 }
  if has_digit_at(rest, size) or rest.get(size) is some('.' | '/') { return none }

  // In "M6x1,18-8" the two digits begin a grade. Those of a pitch end in 0 or 5.
  if size == 4 and rest.get(4) == '-' and rest[3] is not '0' | '5' { return none }
  if not leads_into_size(try before.last()) { return none }
  if ends_in_dashed_name(before) { return none }

  // No diameter has two decimal places, so "M5,20" is two numbers. So is "M8x1,40 mm long".
  if size == 4 and is_m(try before.last()) { return none }
  label = label_at_start(rest[size..])
  if label == :length and awaits_whole_thread_size(before) { return none }

  // No pitch is 5.1, so "M8x5,1 pitch" is too.
  if label == :spacing and size == 3 and rest[0] != '0' and rest[2] is '1'..='4' { return none }
  recent = before[max(0, before.size - lookback)..]
  if recent.any(is_m) { size } else { none }
}

fn is_m(token: Token) -> Bool { words.sign_for(token.text) == :metric }

fn leads_into_size(token: Token) -> Bool {
  words.sign_for(token.text) is some(:metric | :times | :dash) or words.is_pitch_prefix(token.text)
}

// Whether a diameter comes next, or a pitch that could be a whole number, as they can from M6 up.
fn awaits_whole_thread_size(line: [Token]) -> Bool {
  if line.last() is some(last) and (is_m(last) or words.is_pitch_prefix(last.text)) { return true }
  [.., diameter, _] = line else return false
  diameter.text.to_int() is some(millimeters) and millimeters >= 6
}

// What the text calls the number before it. "Length" doesn't count if it has a number after it.
fn label_at_start(text: Str) -> Attribute? {
  upper = text.first_bytes(lookahead).upper_ascii()
  after_unit = upper.trim().trim_prefix(words.millimeters).trim()
  (word, rest) = unicode.split_prefix_where(after_unit, is_letter)
  has_own_number = has_digit_at(rest.trim_prefix(":").trim(), 0)
  if words.sign_for(word) == :long or (words.is_length_in_full(word) and not has_own_number) {
    return :length
  }

  if words.is_pitch_in_full(word) { :spacing } else { none }
}

// "A325-" and "Type-" do, but "M8-" and "M3-0,5-" are sizes.
fn ends_in_dashed_name(line: [Token]) -> Bool {
  [.., sign, name, dash] = line else return false
  is_size = name.kind == :number and leads_into_size(sign)
  dash.kind == :dash and dash.gap == :nothing and not is_size
}

fn spelling(written: Str) -> Text {
  if words.for_symbol(written) is some(word) { return word }
  if written.bytes.all(byte => byte < 128) { return written.upper_ascii().replace(",", ".") }
  unicode.upper(unicode.nfkc(written)).replace("\u{2044}", "/")
}

fn first_char(text: Str) -> Char? {
  var rest = text
  rest.next_char()
}

fn has_digit_at(text: Str, at: Int) -> Bool { text.get(at) is some('0'..='9') }

fn is_letter(char: Char) -> Bool { unicode.is_letter(char) }

fn is_blank(char: Char) -> Bool {
  char.is_space()
    or char is '\u{a0}' | '\u{2000}'..='\u{200f}' | '\u{202f}' | '\u{3000}' | '\u{feff}'
}
