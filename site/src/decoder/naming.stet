// The stages that go by the dictionary: head, material, finish and the details.
import ../parts/part { Attribute }
import ../parts/threads
import ./codes
import ./dictionary { Dictionary, Fact, Found }
import ./figures
import ./labels
import ./scan { Scan }
import ./trade_terms
import ./words

// A fact, and the tokens that state it. A precise term has several words, or gives a grade.
pub data Mention { fact: Fact, start: Int, end: Int, is_precise: Bool }

// The dictionary is consulted twice. Phrases such as "GR 5" go before the size is read, so that
// their numbers aren't mistaken for it. Those that could be a piece of it, such as the 304 in
// "x 304", wait until after, so they can't break into it.
pub type Turn = before_size | after_size

pub fn look_up(edit line: Scan, book: Dictionary, turn: Turn) -> List<Mention> {
  var mentions = List<Mention>()
  for start in 0..line.tokens.size {
    found = find_phrase(line, book, start) else continue
    if turn == :before_size and could_be_size(line, start, found) { continue }
    if is_unread_measurement(line, start, found) { continue }
    mentions += take_term(edit line, start, found)
  }

  mentions
}

pub fn take_term(edit line: Scan, start: Int, found: Found) -> List<Mention> {
  line.mark(
    start,
    found.end,
    if found.facts.first() is some(fact) { :gives(fact.attribute()) } else { :filler },
  )
  is_precise = found.end - start > 1 or found.facts.any(fact => fact is :grade(_))
  found.facts.map(fact => Mention { fact, start, end: found.end, is_precise })
}

// "A2 70" is one phrase, but not in "A2 70 mm long". Nor is "brass, plated".
fn find_phrase(line: Scan, book: Dictionary, start: Int) -> Found? {
  found = try book.find(line.tokens, start)
  last = found.end - 1
  if last == start { return found }
  shorter = book.find(line.tokens[..last], start)

  // "Zinc, aluminum, coated" is a list, and the zinc in "black zinc flake" is the coating's.
  if is_divided_coating(line, start, found) or begins_coating(line, book, last) { return shorter }
  if line.is_joined(last) { return found }
  if belongs_to_a_size(line, last) or labels_what_follows(line, last) { return shorter }

  // These give way only to a term that says something by itself.
  is_loose = (line.is_number(last) and has_unit(line, found.end))
    or (line.follows_comma(last) and words.is_plated_in_full(line.text(last)))
  if is_loose and shorter is some(term) and not term.facts.is_empty() { shorter } else { found }
}

fn is_divided_coating(line: Scan, start: Int, found: Found) -> Bool {
  found.facts.has(trade_terms.zinc_flake)
    and line.tokens[start + 1..found.end].any(token => token.gap == :comma)
}

fn begins_coating(line: Scan, book: Dictionary, at: Int) -> Bool {
  found = book.find(line.tokens, at) else return false
  found.end > at + 1
    and found.facts.has(trade_terms.zinc_flake)
    and not is_divided_coating(line, at, found)
}

// The "finish" in "brass, finish: plain" does, but the "head" in "SOCKET,HEAD M6" doesn't.
fn labels_what_follows(line: Scan, at: Int) -> Bool {
  next = line.tokens.get(at + 1) else return false
  if not line.follows_comma(at) or next.gap == :comma { return false }
  if not words.labels_a_name(line.text(at)) { return false }
  not words.head.has(line.text(at)) or (next.kind == :word and line.sign(at + 1) is none)
}

// The 1 in "A325 1 3/4-5" or "Type, 1 3/4-5" does, even if A325-1 and Type 1 are terms.
fn belongs_to_a_size(line: Scan, at: Int) -> Bool {
  figure = figures.read(line, at) else return false
  before = if line.sign(at - 1) == :dash { at - 2 } else { at - 1 }
  is_cut_off = line.follows_comma(at + 1)
    or (line.sign(at + 1) == :dash and not line.is_tight_dash(at + 1))
    or begins_standard_thread(line, at + 1)
  line.tokens[at].text.size == 1
    and (line.follows_comma(at) or codes.ends_code(line, before))
    and not is_cut_off
    and (figure.end > at + 1 or labels.size_goes_on(line, figure.end))
}

// The size in "A 2 1/4-20" is whole without the 2.
fn begins_standard_thread(line: Scan, at: Int) -> Bool {
  across = figures.simple(line, at) else return false
  line.sign(across.end) == :dash
    and figures.simple(line, across.end + 1) is some(spacing)
    and threads.is_standard(:inch, across.amount, spacing.amount)
}

// The 304 in "20 x 304" or "304 mm" is no grade, even if the size couldn't be read.
fn is_unread_measurement(line: Scan, start: Int, found: Found) -> Bool {
  line.is_number(start)
    and line.is_number(found.end - 1)
    and names_a_material(found)
    and (line.sign(start - 1) == :times
      or (has_unit(line, found.end) and line.sign(found.end) != :tpi))
}

fn has_unit(line: Scan, end: Int) -> Bool {
  if line.follows_comma(end) { return false }
  match line.sign(end) {
    some(:unit(_) | :threads) => true
    some(:tpi) => labels.side_of(line, end) == :left
    else => false
  }
}

fn names_a_material(found: Found) -> Bool {
  found.facts.any(fact => fact is :material(_) | :grade(_))
}

fn could_be_size(line: Scan, start: Int, found: Found) -> Bool {
  // A buyer may say that FT is "full thread". Merely ignoring it mustn't turn feet into inches.
  if line.sign(start) == :other_unit { return found.facts.is_empty() }
  if line.is_number(start) { return not is_plainly_a_grade(line, start, found) }

  // "Grade A 2 1/2 long" isn't A2.
  if codes.follows_type_word(line, start)
      and not line.is_joined(start + 1)
      and dictionary.key_of(line.spelling(start, found.end)) is "A 2" | "A 4" {
    return true
  }

  for at in start..found.end {
    if line.sign(at) is none and not line.is_number(at) { return false }
  }

  true
}

// "304" and "18-8" are grades unless a sign says otherwise. "18 8" could be two numbers, and a term
// such as "1" or "1/2" turns up in too many sizes.
fn is_plainly_a_grade(line: Scan, start: Int, found: Found) -> Bool {
  if not names_a_material(found) { return false }
  written = line.spelling(start, found.end)
  if written.size <= 2 or written.has(' ') { return false }
  if figures.simple(line, start) is some(figure) and figure.amount.roughly() < 1.0 { return false }
  not codes.is_inside_code(line, start) and not labels.is_measurement(line, start, found.end)
}

// Round heads have flanges too, so the word alone makes no hex flange of a Torx screw.
pub fn doubt_lone_flange(edit line: Scan, mentions: [Mention]) {
  heads = still_trusted(line, mentions, :head)
  is_only_a_flange = heads.all(it => {
    it.fact == trade_terms.hex_flange and words.flange.has(line.spelling(it.start, it.end))
  })

  if heads.is_empty() or not is_only_a_flange { return }
  if not mentions.any(it => it.fact is :drive(name) and name != "hex") { return }
  for head in heads { line.mark(head.start, head.end, :conflict) }
  line.explain(:head, "With this drive, a flange may not be a hex flange. Add “hex” if it is one.")
}

// Returns the attribute's value. If the line gives two that disagree, neither can be trusted.
pub fn settle(edit line: Scan, mentions: [Mention], attribute: Attribute) -> Text? {
  said = still_trusted(line, mentions, attribute)
  fullest = try said.max_by(mention => mention.fact.value().size)
  if said.all(mention => gives_way(mention, fullest.fact)) {
    line.explain(
      attribute,
      "The dictionary gives this for {line.spelling(fullest.start, fullest.end)}.",
    )
    return fullest.fact.value()
  }

  dispute(edit line, said, attribute)
  none
}

// If a term's material is in dispute, its grade can't be trusted either.
fn still_trusted(line: Scan, mentions: [Mention], attribute: Attribute) -> List<Mention> {
  mentions.filter(
    it => it.fact.attribute() == attribute and line.tokens[it.start].role != :conflict
  )
}

fn dispute(edit line: Scan, said: [Mention], attribute: Attribute) {
  for mention in said { line.mark(mention.start, mention.end, :conflict) }
  line.explain(attribute, "The line says {values(said).join(" and ")}, which disagree.")
}

// "Hex flange" narrows "hex" and "stainless steel" narrows "steel", so a line can say both.
fn gives_way(broad: Mention, narrow: Fact) -> Bool {
  if broad.fact == narrow { return true }
  if not " {narrow.value()} ".contains(" {broad.fact.value()} ") { return false }
  if narrow == trade_terms.zinc_flake { return false }  // It's no kind of zinc plating.

  // But "carbon steel" and "8.8" aren't stainless, and "clear zinc" isn't yellow. There's no
  // telling what rules out a name of the buyer's own.
  not (broad.is_precise
    and narrow is :material(_) | :finish(_)
    and trade_terms.all.any(term => term.facts.has(narrow)))
}

// A part can have several features, in any order.
pub fn features(edit line: Scan, mentions: [Mention]) -> Text? {
  for rivals in trade_terms.rival_features {
    said = still_trusted(line, mentions, :feature).filter(it => rivals.has(it.fact))
    if values(said).size > 1 { dispute(edit line, said, :feature) }
  }

  names = values(still_trusted(line, mentions, :feature))
  if names.is_empty() { none } else { names.join(", ") }
}

fn values(mentions: [Mention]) -> List<Text> {
  var names = List<Text>()
  for mention in mentions {
    if not names.has(mention.fact.value()) { names.push(mention.fact.value()) }
  }

  names.sorted()
}
