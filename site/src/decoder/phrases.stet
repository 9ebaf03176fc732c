// Finds the dictionary's phrases in a line. naming.stet settles what they say.
import ../parts/threads
import ./codes
import ./dictionary { Dictionary, Fact, Found }
import ./figures
import ./labels
import ./scan { Scan }
import ./trade_terms
import ./words

// A fact, and the tokens that state it. A precise term has several words, or gives a grade.
pub data Mention { fact: Fact, start: Int, end: Int, is_precise: Bool }

pub fn positions(mentions: [Mention]) -> List<Int> {
  mentions.flat_map(mention => scan.between(mention.start, mention.end))
}

// The dictionary is consulted twice. Phrases such as "GR 5" go before the size is read, so that
// their numbers aren't mistaken for it. Those that could be a piece of it, such as the 304 in
// "x 304", wait until after, so they can't break into it.
pub type Turn = before_size | after_size

pub fn look_up(edit line: Scan, book: Dictionary, turn: Turn) -> List<Mention> {
  var mentions = List<Mention>()
  for start in 0..line.tokens.size {
    found = find_phrase(line, book, start) else continue
    if turn == :before_size and could_be_size(line, start, found) { continue }
    if is_unread_measurement(line, start, found) { continue }
    mentions += take_term(edit line, start, found)
  }

  mentions
}

pub fn take_term(edit line: Scan, start: Int, found: Found) -> List<Mention> {
  line.mark(
    start,
    found.end,
    if found.facts.first() is some(fact) { :gives(fact.attribute()) } else { :filler },
  )
  is_precise = found.end - start > 1 or found.facts.any(fact => fact is :grade(_))
  found.facts.map(fact => Mention { fact, start, end: found.end, is_precise })
}

// The longest phrase wins, unless its last word belongs to something else.
fn find_phrase(line: Scan, book: Dictionary, start: Int) -> Found? {
  found = try book.find(line.tokens, start)
  hold = hold_on_last_word(line, book, start, found)
  if hold == :firm { return found }
  shorter = book.find(line.tokens[..found.end - 1], start)
  says_something = shorter is some(term) and not term.facts.is_empty()
  if hold == :lost or says_something { shorter } else { found }
}

// A loose hold gives way only to a shorter term that says something by itself.
type Hold = firm | loose | lost

fn hold_on_last_word(line: Scan, book: Dictionary, start: Int, found: Found) -> Hold {
  last = found.end - 1
  if last == start { return :firm }
  if is_divided_coating(line, start, found) or begins_coating(line, book, last) { return :lost }

  // A word that touches the one before it, as in "A2", is no piece of what follows.
  if line.is_joined(last) { return :firm }
  if belongs_to_a_size(line, last) or labels_what_follows(line, last) { return :lost }
  if is_a_measure(line, last) or is_plated_by_itself(line, last) { :loose } else { :firm }
}

// "Zinc, aluminum, coated" is a list.
fn is_divided_coating(line: Scan, start: Int, found: Found) -> Bool {
  found.facts.has(trade_terms.zinc_flake)
    and line.tokens[start + 1..found.end].any(token => token.gap == :comma)
}

// The zinc in "black zinc flake" does.
fn begins_coating(line: Scan, book: Dictionary, at: Int) -> Bool {
  found = book.find(line.tokens, at) else return false
  found.end > at + 1
    and found.facts.has(trade_terms.zinc_flake)
    and not is_divided_coating(line, at, found)
}

// The 1 in "A325 1 3/4-5" or "Type, 1 3/4-5" does, even if A325-1 and Type 1 are terms.
fn belongs_to_a_size(line: Scan, at: Int) -> Bool {
  figure = figures.read(line, at) else return false
  before = if line.sign(at - 1) == :dash { at - 2 } else { at - 1 }
  is_cut_off = line.follows_comma(at + 1)
    or (line.sign(at + 1) == :dash and not line.is_tight_dash(at + 1))
    or begins_standard_thread(line, at + 1)
  line.tokens[at].text.size == 1
    and (line.follows_comma(at) or codes.ends_code(line, before))
    and not is_cut_off
    and (figure.end > at + 1 or labels.size_goes_on(line, figure.end))
}

// The size in "A 2 1/4-20" is whole without the 2.
fn begins_standard_thread(line: Scan, at: Int) -> Bool {
  across = figures.simple(line, at) else return false
  line.sign(across.end) == :dash
    and figures.simple(line, across.end + 1) is some(spacing)
    and threads.is_standard(:inch, across.amount, spacing.amount)
}

// The "finish" in "brass, finish: plain" does, but the "head" in "SOCKET,HEAD M6" doesn't.
fn labels_what_follows(line: Scan, at: Int) -> Bool {
  next = line.tokens.get(at + 1) else return false
  if not line.follows_comma(at) or next.gap == :comma { return false }
  if not words.labels_a_name(line.text(at)) { return false }

  // HEAD labels a name, and not a number or a sign.
  not words.head.has(line.text(at)) or (next.kind == :word and line.sign(at + 1) is none)
}

// "A2 70" is one phrase, but not in "A2 70 mm long".
fn is_a_measure(line: Scan, at: Int) -> Bool { line.is_number(at) and has_unit(line, at + 1) }

// "Brass plated" is a finish, but "brass, plated" is a material.
fn is_plated_by_itself(line: Scan, at: Int) -> Bool {
  line.follows_comma(at) and words.is_plated_in_full(line.text(at))
}

// Whether the phrase has to wait until the size has been read. That goes by how it begins.
fn could_be_size(line: Scan, start: Int, found: Found) -> Bool {
  // A buyer may say that FT is "full thread". Merely ignoring it mustn't turn feet into inches.
  if line.sign(start) == :other_unit { return found.facts.is_empty() }
  if line.is_number(start) { return not is_plainly_a_grade(line, start, found) }
  could_be_a_type_letter(line, start, found) or is_all_signs_and_numbers(line, start, found)
}

// "304" and "18-8" are grades unless a sign says otherwise. "18 8" could be two numbers, and a term
// such as "1" or "1/2" turns up in too many sizes.
fn is_plainly_a_grade(line: Scan, start: Int, found: Found) -> Bool {
  if not names_a_material(found) { return false }
  written = line.spelling(start, found.end)
  if written.size <= 2 or written.has(' ') { return false }
  if figures.simple(line, start) is some(figure) and figure.amount.roughly() < 1.0 { return false }
  not codes.is_inside_code(line, start) and not labels.is_measurement(line, start, found.end)
}

// "Grade A 2 1/2 long" isn't A2.
fn could_be_a_type_letter(line: Scan, start: Int, found: Found) -> Bool {
  codes.follows_type_word(line, start)
    and not line.is_joined(start + 1)
    and trade_terms.letter_and_digit_grades.has(dictionary.key_of(line.spelling(start, found.end)))
}

// A term such as "M" or "X 20" mustn't take those out of a size.
fn is_all_signs_and_numbers(line: Scan, start: Int, found: Found) -> Bool {
  every at in start..found.end { line.sign(at) is not none or line.is_number(at) }
}

// The 304 in "20 x 304" or "304 mm" is no grade, even if the size couldn't be read.
fn is_unread_measurement(line: Scan, start: Int, found: Found) -> Bool {
  line.is_number(start)
    and line.is_number(found.end - 1)
    and names_a_material(found)
    and (line.sign(start - 1) == :times
      or (has_unit(line, found.end) and line.sign(found.end) != :tpi))
}

fn has_unit(line: Scan, end: Int) -> Bool {
  if line.follows_comma(end) { return false }
  match line.sign(end) {
    some(:unit(_) | :threads) => true
    some(:tpi) => labels.side_of(line, end) == :left
    else => false
  }
}

fn names_a_material(found: Found) -> Bool {
  found.facts.any(fact => fact is :material(_) | :grade(_))
}
