// A description on its way through the stages. Each stage takes the tokens that it understands, and
// later stages see only what's left.
import ../parts/exact { Exact }
import ../parts/part { Attribute, System }
import ../parts/threads
import ./labels
import ./tokens { Role, Token }
import ./words { Sign }

// Why an attribute was read as it was, in words for the buyer.
pub data Note { attribute: Attribute, text: Text }

pub data Scan { description: Str, tokens: List<Token>, notes: List<Note> = [] }

pub fn Scan.new(description: Str) -> Scan {
  Scan { description, tokens: tokens.split(description) }
}

pub fn Scan.mark(edit self, start: Int, end: Int, role: Role) {
  for at in start..end { @tokens[at].role = role }
}

pub fn Scan.explain(edit self, attribute: Attribute, text: Str) {
  @notes.push(Note { attribute, text })
}

// The first position that was read as the attribute, and the one after the last.
pub fn Scan.span(self, attribute: Attribute) -> (Int, Int)? {
  first = try @tokens.find_where(token => token.role == :gives(attribute))
  last = try @tokens.find_last_where(token => token.role == :gives(attribute))
  (first, last + 1)
}

// Highlights what a stage took for the attribute, and replaces that stage's reasoning.
pub fn Scan.take_back(edit self, attribute: Attribute, start: Int, end: Int, why: Str) {
  @mark(start, end, :conflict)
  @explain_instead(attribute, why)
}

pub fn Scan.explain_instead(edit self, attribute: Attribute, why: Str) {
  @notes.retain(note => note.attribute != attribute)
  @explain(attribute, why)
}

// Gives another role to every token that was read as the attribute.
pub fn Scan.recast(edit self, attribute: Attribute, role: Role) {
  for edit token in @tokens {
    if token.role == :gives(attribute) { token.role = role }
  }
}

pub fn Scan.spelling(self, start: Int, end: Int) -> Text {
  @tokens[start..end]
    .map(token => if token.gap == :nothing { token.text } else { " {token.text}" })
    .join("")
    .trim()
}

// This is none past either end of the line, and for a token that a stage has taken.
pub fn Scan.leftover(self, at: Int) -> read Token? {
  token = try @tokens.get(at)
  if token.role == :leftover { token } else { none }
}

// The token's spelling, whether or not it's been taken. It's empty past either end of the line.
pub fn Scan.text(self, at: Int) -> Str { (@tokens.get(at) else return "").text }

// The same, but it's also empty for a token that a stage has taken.
pub fn Scan.leftover_text(self, at: Int) -> Str { (@leftover(at) else return "").text }

pub fn Scan.is_number(self, at: Int) -> Bool { @leftover(at)?.kind == :number }

// Whether the token touches the one before it.
pub fn Scan.is_joined(self, at: Int) -> Bool { @tokens.get(at)?.gap == :nothing }

// Whether it's a dash with no space on either side, as in "1/2-13" or "1/2 in.-13".
pub fn Scan.is_tight_dash(self, at: Int) -> Bool {
  @sign(at) == :dash and @tokens[at].gap is :nothing | :punctuation and @is_joined(at + 1)
}

pub fn Scan.follows_comma(self, at: Int) -> Bool { @tokens.get(at)?.gap == :comma }

// The spaces and punctuation before the token, or after the last one.
pub fn Scan.gap_before(self, at: Int) -> Str {
  @description[(@tokens.get(at - 1)?.end else 0)..(@tokens.get(at)?.start else @description.size)]
}

// What the number at this position and the next would be, if the comma between them were a point.
pub fn Scan.as_decimal(self, at: Int) -> Text? {
  if @gap_before(at + 1) != "," { return none }
  (whole, decimals) = ((try @tokens.get(at)).text, (try @tokens.get(at + 1)).text)
  if "{whole}{decimals}".bytes.all(byte => byte.is_digit()) { "{whole}.{decimals}" } else { none }
}

// Makes one token of the number at each of these positions and its decimals.
pub fn Scan.join_decimals(edit self, positions: [Int]) {
  var joined = List<Token>(), from = 0
  for at in positions {
    text = @as_decimal(at) else panic("a comma and digits follow")
    joined.extend(@tokens[from..at])
    joined.push(Token { ..@tokens[at], text, end: @tokens[at + 1].end })
    from = at + 2
  }

  @tokens = joined + @tokens[from..]
}

pub fn Scan.sign(self, at: Int) -> Sign? { words.sign_for((try @leftover(at)).text) }

pub type Form = whole | decimal | fraction

// A number with its unit, if it has one. It covers the tokens from `start` up to `end`.
pub data Figure { start: Int, end: Int, amount: Exact, form: Form, unit: System? = none }

// Reads one number, so that "20-1/2" gives 20.
pub fn Scan.simple_figure(self, at: Int) -> Figure? { @with_unit(try @number(at)) }

// Reads a mixed number too, such as "1-1/2" or "1 1/2".
pub fn Scan.figure(self, at: Int) -> Figure? {
  first = try @number(at)
  @with_unit(@mixed_number(first) else first)
}

// The longest figure, such as 1-1/2-inch, has five tokens.
pub fn Scan.figure_ending_at(self, end: Int) -> Figure? {
  if @leftover(end - 1) is none { return none }
  for start in end - 5..end {
    if @figure(start) is some(figure) and figure.end == end { return figure }
  }

  none
}

fn Scan.number(self, at: Int) -> Figure? {
  if not @is_number(at) { return none }
  text = @tokens[at].text
  amount = try exact.read(text)
  form: Form = if text.has('/') { :fraction } else if text.has('.') { :decimal } else { :whole }
  if is_run_together(text) or @is_stainless_ratio(at) { return none }
  Figure { start: at, end: at + 1, amount, form }
}

// "11/2" is more likely 1-1/2 than five and a half, but either would be a guess.
fn is_run_together(number: Str) -> Bool {
  (top, some(bottom)) = number.cut('/') else return false
  tail = exact.read("{top.last_bytes(1)}/{bottom}") else return false
  whole = exact.read(number) else return false
  tail.units < exact.scale < whole.units and tail.as_fraction().ends_with("/{bottom}")
}

// These stainless grades are left for the buyer to teach, but they can be fractions too.
fn Scan.is_stainless_ratio(self, at: Int) -> Bool {
  @tokens[at].text is "18/10" | "18/12" and not @is_measurement(at, at + 1)
}

fn Scan.mixed_number(self, whole: Figure) -> Figure? {
  part = try @number(if @sign(whole.end) == :dash { whole.end + 1 } else { whole.end })
  if whole.form != :whole or part.form != :fraction { return none }
  if part.amount.units >= exact.scale { return none }
  if @tokens[part.start].gap is :punctuation | :comma { return none }
  if @is_thread_count(whole) or @could_be_alloy(whole) { return none }
  units = try exact.Units.of(whole.amount.units + part.amount.units)
  Figure { start: whole.start, end: part.end, amount: Exact { units }, form: :fraction }
}

// A large whole number, such as 6061, is no size unless a sign makes it one.
pub fn Scan.could_be_alloy(self, figure: Figure) -> Bool {
  figure.form == :whole
    and figure.unit is none
    and figure.amount.roughly() >= 100.0
    and not @is_measurement(figure.start, figure.end)
}

// "TPI: 16 3/8" is two numbers, but "TPI: 4 1/2" is one, and so is what follows "20 TPI".
fn Scan.is_thread_count(self, whole: Figure) -> Bool {
  @sign(whole.start - 1) == :tpi
    and not @is_number(whole.start - 2)
    and whole.amount.roughly() > 4.0
}

pub fn Scan.with_unit(self, figure: Figure) -> Figure? {
  at = if @sign(figure.end) == :dash { figure.end + 1 } else { figure.end }
  match @sign(at) {
    some(:unit(:inch)) if @sign(at + 1) == :times and @is_gauge_spacing(figure) => Figure {
      ..figure,
      end: at + 1,
    }
    some(:unit(unit)) => Figure { ..figure, end: at + 1, unit }
    some(:other_unit) => none
    else => figure
  }
}

// The 32 in `8-32" x 1/2"` is a gauge's spacing, and not a number of inches.
fn Scan.is_gauge_spacing(self, figure: Figure) -> Bool {
  @sign(figure.start - 1) == :dash
    and @tokens.get(figure.start - 2) is some(gauge)
    and threads.gauge_diameter(gauge.text) is some(diameter)
    and threads.is_standard(:inch, diameter, figure.amount)
}

// Hardware and electrical suppliers write #8-32 as 8/32. This gives the diameter and the spacing.
pub fn Scan.slashed_thread(self, at: Int) -> (Exact, Exact)? {
  (name, some(count)) = @tokens[at].text.cut('/') else return none
  (diameter, spacing) = (try threads.gauge_diameter(name), try exact.read(count))
  if threads.is_standard(:inch, diameter, spacing) { (diameter, spacing) } else { none }
}

// Whether another number, or a series such as UNC, is tied on at this position.
pub fn Scan.size_goes_on(self, at: Int) -> Bool {
  (@sign(at) is some(:dash | :times) and @is_number(at + 1))
    or @tokens.get(at)?.role == :gives(:spacing)
}

// Whether the number is the tail of something that wasn't understood, as in "AB10-32" or "18-8".
pub fn Scan.is_inside_code(self, at: Int) -> Bool {
  if not @is_joined(at) { return false }
  if @sign(at - 1) == :dash { return @is_joined(at - 1) and @is_number(at - 2) }
  @leftover(at - 1) is not none and @sign(at - 1) is none
}

// Whether what begins at `start` is brought in as a length.
pub fn Scan.is_introduced(self, start: Int) -> Bool {
  labels.before(self, start) is some(:times | :length)
}

// Whether what ends at `end` is called a length. In "316 length 2", the word belongs to the 2.
pub fn Scan.is_called_long(self, end: Int) -> Bool {
  @sign(end) == :long or (@sign(end) == :length and labels.side_of(self, end) == :left)
}

// Whether a sign beside these tokens makes a measurement of them, as in "x 304" or "304 mm".
pub fn Scan.is_measurement(self, start: Int, end: Int) -> Bool {
  is_led = match @sign(start - 1) {
    some(:times | :metric) => true
    some(:length) => @sign(start - 2) is not some(:unit(_))  // "1 inch length" has its number.
    some(:dash) => @is_joined(start - 1) and @leftover(start - 2) is not none
    else => false
  }

  is_followed = match @sign(end) {
    some(:unit(_) | :other_unit) => true
    some(:dash) => @sign(end + 1) is some(:unit(_))
    some(:long) => true
    some(:length) => not @is_number(end + 1)
    else => false
  }

  (is_led and not @follows_comma(start)) or (is_followed and not @follows_comma(end))
}

// This is true of the 1 in "Type 1", "Gr.1" and "TYPE-1", but not in "marine grade, 1".
pub fn Scan.follows_type_word(self, at: Int) -> Bool {
  before = if @sign(at - 1) == :dash { at - 2 } else { at - 1 }
  words.names_a_type(@text(before)) and not @follows_comma(at)
}

// Whether the token ends a code, such as A325, B8M or B, and not a word or a size.
pub fn Scan.ends_code(self, at: Int) -> Bool {
  token = @tokens.get(at) else return false
  if token.kind == :word and @is_joined(at) and @tokens[at - 1].kind == :number {
    return @ends_code(at - 1)
  }

  match token.role {
    :leftover if token.kind == :number => @is_inside_code(at)
    :leftover => token.text.size == 1 and @sign(at) is none
    :gives(:diameter | :spacing | :length) => false
    else => token.text[0].is_digit()
  }
}

// The 1 in "Type 1 3/4" or "A325-1 3/4" is no part of the size. The one in "Type 1-3/4" is, since
// it touches the rest.
fn Scan.is_type_number(self, at: Int) -> Bool {
  hangs_on_code = @is_tight_dash(at - 1) and @ends_code(at - 2)
  if not hangs_on_code and not @follows_type_word(at) { return false }
  touches_more = @is_joined(at + 1) and (@sign(at + 1) != :dash or @is_joined(at + 2))
  @number(at)?.form == :whole and not touches_more
}

pub fn Scan.could_begin_size(self, at: Int) -> Bool {
  @is_number(at) and not @is_inside_code(at) and not @is_type_number(at)
}

// The positions at which a size could begin.
pub fn Scan.number_starts(self) -> List<Int> {
  var starts = List<Int>()
  for at in 0..@tokens.size {
    if @could_begin_size(at) { starts.push(at) }
  }

  starts
}
