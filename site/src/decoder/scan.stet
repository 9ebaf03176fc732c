// A description on its way through the stages. Each stage takes the tokens that it understands, and
// later stages see only what's left.
import ../parts/part { Attribute, Part }
import ./tokens { Role, Token }
import ./words { Sign }

// Why an attribute was read as it was, in words for the buyer.
pub data Note { attribute: Attribute, text: Text }

// `part` is what has been read so far.
pub data Scan {
  description: Str,
  tokens: List<Token>,
  part: Part = Part {},
  notes: List<Note> = [],
}

pub fn Scan.new(description: Str) -> Scan {
  Scan { description, tokens: tokens.split(description) }
}

// Takes these tokens, as an attribute's or as filler.
pub fn Scan.mark(edit self, start: Int, end: Int, role: Role) {
  for at in start..end { @tokens[at].role = role }
}

// What a line doesn't settle: the tokens to highlight, and what the attribute's stage says of them.
pub data Doubt { attribute: Attribute, positions: List<Int>, why: Text }

pub fn Doubt.new(attribute: Attribute, positions: List<Int>, why: Str) -> Doubt {
  Doubt { attribute, positions, why }
}

// Every highlight but a leftover word's comes from here, so each has its reason.
pub fn Scan.leave_unread(edit self, doubt: Doubt) {
  for at in doubt.positions { @tokens[at].role = :conflict }
  @explain(doubt.attribute, doubt.why)
}

// Keeps these tokens from the stages that run until they're unhidden.
pub fn Scan.hide(edit self, positions: [Int]) {
  for at in positions { @tokens[at].role = :hidden }
}

// They're then left over, for a later stage to take.
pub fn Scan.unhide(edit self, positions: [Int]) {
  for at in positions { @tokens[at].role = :leftover }
}

pub fn Scan.explain(edit self, attribute: Attribute, text: Str) {
  @notes.push(Note { attribute, text })
}

// The positions from `start` up to `end`.
pub fn between(start: Int, end: Int) -> List<Int> {
  List.filled_by(end - start, offset => start + offset)
}

pub fn Scan.positions(self, is_wanted: fn(Token) -> Bool) -> List<Int> {
  var found = List<Int>()
  for at, token in @tokens {
    if is_wanted(token) { found.push(at) }
  }

  found
}

pub fn Scan.read_as(self, attribute: Attribute) -> List<Int> {
  @positions(token => token.role == :gives(attribute))
}

// The first position that was read as the attribute, and the one after the last.
pub fn Scan.span(self, attribute: Attribute) -> (Int, Int)? {
  first = try @tokens.find_where(token => token.role == :gives(attribute))
  last = try @tokens.find_last_where(token => token.role == :gives(attribute))
  (first, last + 1)
}

pub fn Scan.spelling(self, start: Int, end: Int) -> Text {
  @tokens[start..end]
    .map(token => if token.gap == :nothing { token.text } else { " {token.text}" })
    .join("")
    .trim()
}

// This is none past either end of the line, and for a token that a stage has taken.
pub fn Scan.leftover(self, at: Int) -> read Token? {
  token = try @tokens.get(at)
  if token.role == :leftover { token } else { none }
}

// The token's spelling, whether or not it's been taken. It's empty past either end of the line.
pub fn Scan.text(self, at: Int) -> Str { (@tokens.get(at) else return "").text }

// The same, but it's also empty for a token that a stage has taken.
pub fn Scan.leftover_text(self, at: Int) -> Str { (@leftover(at) else return "").text }

pub fn Scan.is_number(self, at: Int) -> Bool { @leftover(at)?.kind == :number }

// Whether the token touches the one before it.
pub fn Scan.is_joined(self, at: Int) -> Bool { @tokens.get(at)?.gap == :nothing }

// Whether it's a dash with no space on either side, as in "1/2-13" or "1/2 in.-13".
pub fn Scan.is_tight_dash(self, at: Int) -> Bool {
  @sign(at) == :dash and @tokens[at].gap is :nothing | :punctuation and @is_joined(at + 1)
}

pub fn Scan.follows_comma(self, at: Int) -> Bool { @tokens.get(at)?.gap == :comma }

// The spaces and punctuation before the token, or after the last one.
pub fn Scan.gap_before(self, at: Int) -> Str {
  @description[(@tokens.get(at - 1)?.end else 0)..(@tokens.get(at)?.start else @description.size)]
}

pub fn Scan.sign(self, at: Int) -> Sign? {
  token = try @leftover(at)
  if token.kind == :number { none } else { words.sign_for(token.text) }
}
