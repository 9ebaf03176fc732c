// What a comma between digits, with no space, means. It divides two numbers, with three exceptions,
// each of which is judged as soon as enough is known:
//
// 1. Inside a metric size, as in "M8x1,25", it's a decimal point. The text alone shows that, so
//    `decimal_size` says so as the tokens are cut.
// 2. After "pitch", it's a point if that gives a usual pitch. That takes the diameter, so
//    `join_pitches` has a trial reading made, before the real one.
// 3. Between a diameter or a length and leftover digits, it could be either, so the measure is left
//    unread. `doubt_diameter` and `doubt_length` wait for the dictionary, since the comma in
//    "x 12,8.8" only divides a length from a class.
import unicode
import ../parts/exact
import ../parts/part { Attribute, Thread }
import ../parts/threads
import ./codes
import ./dictionary { Dictionary }
import ./figures
import ./labels
import ./phrases
import ./scan { Doubt, Scan }
import ./tokens { Token, has_digit_at }
import ./words

// 1. Inside a metric size

// No part of a metric size comes this many tokens after its M.
const lookback = 60

// The comma in "M8x1,25" is a decimal point, but those in "M6x20,8.8" and "1/4-20x1,18-8" aren't.
// So it counts only in a small number, within a metric size. This gives that number's size in
// bytes, if `rest` begins with one. `before` has the tokens so far.
pub fn decimal_size(rest: Str, before: [Token]) -> Int? {
  if rest[0] is not '0'..='5' or rest.get(1) != ',' or not has_digit_at(rest, 2) { return none }
  size = if has_digit_at(rest, 3) { 4 } else { 3 }
  if has_digit_at(rest, size) or rest.get(size) is some('.' | '/') { return none }

  // In "M6x1,18-8" the two digits begin a grade. Those of a pitch end in 0 or 5.
  if size == 4 and rest.get(4) == '-' and rest[3] is not '0' | '5' { return none }
  if not leads_into_size(try before.last()) { return none }
  if ends_in_dashed_name(before) { return none }

  // No diameter has two decimal places, so "M5,20" is two numbers. So is "M8x1,40 mm long".
  if size == 4 and is_m(try before.last()) { return none }
  label = label_at_start(rest[size..])
  if label == :length and awaits_whole_thread_size(before) { return none }

  // No pitch is 5.1, so "M8x5,1 pitch" is too.
  if label == :spacing and size == 3 and rest[0] != '0' and rest[2] is '1'..='4' { return none }
  recent = before[max(0, before.size - lookback)..]
  if recent.any(is_m) { size } else { none }
}

fn is_m(token: Token) -> Bool { words.sign_for(token.text) == :metric }

fn leads_into_size(token: Token) -> Bool {
  words.sign_for(token.text) is some(:metric | :times | :dash) or words.is_pitch_prefix(token.text)
}

// Whether a diameter comes next, or a pitch that could be a whole number, as they can from M6 up.
fn awaits_whole_thread_size(line: [Token]) -> Bool {
  if line.last() is some(last) and (is_m(last) or words.is_pitch_prefix(last.text)) { return true }
  [.., diameter, _] = line else return false
  diameter.text.to_int() is some(millimeters) and millimeters >= 6
}

// What the text calls the number before it. "Length" doesn't count if it has a number after it.
fn label_at_start(text: Str) -> Attribute? {
  upper = text.first_bytes(tokens.lookahead).upper_ascii()
  after_unit = upper.trim().trim_prefix(words.millimeters).trim()
  (word, rest) = unicode.split_prefix_where(after_unit, tokens.is_letter)
  has_own_number = has_digit_at(rest.trim_prefix(":").trim(), 0)
  if words.sign_for(word) == :long or (words.is_length_in_full(word) and not has_own_number) {
    return :length
  }

  if words.is_pitch_in_full(word) { :spacing } else { none }
}

// "A325-" and "Type-" do, but "M8-" and "M3-0,5-" are sizes.
fn ends_in_dashed_name(line: [Token]) -> Bool {
  [.., sign, name, dash] = line else return false
  is_size = name.kind == :number and leads_into_size(sign)
  dash.kind == :dash and dash.gap == :nothing and not is_size
}

// 2. After "pitch"

// The 25 in "pitch 1,25" could be taken for the diameter that it's judged by. So `thread_of` is
// asked to read the line as if every such comma were a point.
pub fn join_pitches(edit line: Scan, book: Dictionary, thread_of: fn(Scan) -> Thread?) {
  pitches = pitches_with_commas(line)
  if pitches.is_empty() { return }
  thread = thread_of(Scan { ..line, tokens: joined(line, pitches) }) else return

  // With its grade taken out, "1,25 mm length 8.8" shows which number the label belongs to.
  var named = copy line
  _ = phrases.look_up(edit named, book, :before_size)
  line.tokens = joined(line, pitches.filter(at => is_decimal_pitch(named, at, thread)))
}

// Finds each 1 in "pitch 1,25".
fn pitches_with_commas(line: Scan) -> List<Int> {
  var positions = List<Int>()
  for at in 1..line.tokens.size {
    if words.is_pitch_in_full(line.text(at - 1)) and as_decimal(line, at) is not none {
      positions.push(at)
    }
  }

  positions
}

// Otherwise the comma divides a pitch from a length, as in "M6, pitch 1,20 mm".
fn is_decimal_pitch(line: Scan, at: Int, thread: Thread) -> Bool {
  if figures.read(line, at + 1) is some(decimals) and labels.is_called_long(line, decimals.end) {
    return false
  }

  pitch = exact.read(as_decimal(line, at) else return false) else return false
  thread.system == :metric
    and thread.diameter is some(diameter)
    and threads.is_usual(:metric, diameter, pitch)
    and threads.is_listed_pitch(pitch)
}

// What the number at this position and the next would be, if the comma between them were a point.
fn as_decimal(line: Scan, at: Int) -> Text? {
  if line.gap_before(at + 1) != "," { return none }
  (whole, decimals) = ((try line.tokens.get(at)).text, (try line.tokens.get(at + 1)).text)
  if "{whole}{decimals}".bytes.all(byte => byte.is_digit()) { "{whole}.{decimals}" } else { none }
}

// The line's tokens, with one made of the number at each of these positions and its decimals.
fn joined(line: Scan, positions: [Int]) -> List<Token> {
  var found = List<Token>(), from = 0
  for at in positions {
    text = as_decimal(line, at) else panic("a comma and digits follow")
    found.extend(line.tokens[from..at])
    found.push(Token { ..line.tokens[at], text, end: line.tokens[at + 1].end })
    from = at + 2
  }

  found + line.tokens[from..]
}

// 3. Beside leftover digits

const why =
  "The comma could be a decimal point, or divide two numbers. A point or a space settles it."

// The 12 in "x 12,5" may be half of 12.5, and so may the 5 in "12,5 mm long".
pub fn doubt_length(line: Scan) -> Doubt? {
  (first, after) = try line.span(:length)
  (start, end) = try overrun(line, first, after)
  Doubt(:length, scan.between(start, end), why)
}

// The 5 in "3,5 mm x 16 mm" may be half of 3.5, and so may the 6 in "M6,3 x 25".
pub fn doubt_diameter(line: Scan) -> Doubt? {
  (first, after) = try line.span(:diameter)

  // A thread such as 8/32 ends with its spacing.
  if figures.slashed_thread(line, after - 1) is not none { return none }
  (start, end) = try overrun(line, first, after)
  numbers = scan.between(start, end).filter(at => line.tokens[at].kind == :number)
  Doubt(:diameter, scan.between(try numbers.first(), 1 + try numbers.last()), why)
}

// The line with a point for the comma that put its diameter in doubt, if that makes a number.
pub fn other_way(line: Scan, doubt: Doubt) -> Scan? {
  whole = doubt.positions[0]
  if as_decimal(line, whole) is none { return none }
  Scan { ..line, tokens: joined(line, [whole]) }
}

// If the measure from `first` up to `after` runs into leftover digits through a comma, this gives
// the positions that take in both.
fn overrun(line: Scan, first: Int, after: Int) -> (Int, Int)? {
  runs_on = line.tokens[after - 1].kind == :number
    and line.is_number(after)
    and line.gap_before(after) == ","
  runs_back = could_be_decimals(line, first, after)
  if not runs_on and not runs_back { return none }

  start = if runs_back { first - 1 } else { first }
  end = if runs_on { figures.simple(line, after)?.end else (after + 1) } else { after }
  (start, end)
}

// No bolt or rod is this long, so `6061,1" long` is an alloy and a length.
const too_many_inches = 200.0

// Whether these tokens could be the decimals of a leftover number before them.
fn could_be_decimals(line: Scan, start: Int, end: Int) -> Bool {
  if line.tokens[start].kind != :number { return false }
  if line.gap_before(start) != "," or not codes.could_begin_size(line, start - 1) { return false }
  whole = figures.simple(line, start - 1) else return false
  is_too_long = line.part.system() == :inch and whole.amount.roughly() >= too_many_inches
  if whole.form != :whole or is_too_long { return false }
  line.tokens[start..end].all(token => not token.text.has('/') and not token.text.has('.'))
}
