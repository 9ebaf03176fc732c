// Settles the head, material, finish and details, from the phrases that were found.
import ../parts/part { Attribute }
import ./dictionary { Fact }
import ./phrases { Mention }
import ./scan { Doubt, Scan }
import ./trade_terms
import ./words

pub fn settle_head(edit line: Scan, mentions: [Mention]) {
  if doubt_lone_flange(line, mentions) is some(doubt) { line.leave_unread(doubt) }
  line.part.head = settle(edit line, mentions, :head)
}

// A term that's in dispute gives nothing more, so the material goes before its grade and features.
pub fn settle_rest(edit line: Scan, mentions: [Mention]) {
  line.part.material = settle(edit line, mentions, :material)
  line.part.finish = settle(edit line, mentions, :finish)
  line.part.grade = settle(edit line, mentions, :grade)
  line.part.drive = settle(edit line, mentions, :drive)
  line.part.feature = features(edit line, mentions)
}

// Round heads have flanges too, so the word alone makes no hex flange of a Torx screw.
fn doubt_lone_flange(line: Scan, mentions: [Mention]) -> Doubt? {
  heads = still_trusted(line, mentions, :head)
  is_only_a_flange = heads.all(it => {
    it.fact == trade_terms.hex_flange and words.flange.has(line.spelling(it.start, it.end))
  })

  if heads.is_empty() or not is_only_a_flange { return none }
  if not mentions.any(it => it.fact is :drive(name) and name != "hex") { return none }
  why = "With this drive, a flange may not be a hex flange. Add “hex” if it is one."
  Doubt(:head, phrases.positions(heads), why)
}

// Returns the attribute's value. If the line gives two that disagree, neither can be trusted.
fn settle(edit line: Scan, mentions: [Mention], attribute: Attribute) -> Text? {
  said = still_trusted(line, mentions, attribute)
  fullest = try said.max_by(mention => mention.fact.value().size)
  if said.all(mention => gives_way(mention, fullest.fact)) {
    line.explain(
      attribute,
      "The dictionary gives this for {line.spelling(fullest.start, fullest.end)}.",
    )
    return fullest.fact.value()
  }

  line.leave_unread(dispute(said, attribute))
  none
}

// If a term's material is in dispute, its grade can't be trusted either.
fn still_trusted(line: Scan, mentions: [Mention], attribute: Attribute) -> List<Mention> {
  mentions.filter(
    it => it.fact.attribute() == attribute and line.tokens[it.start].role != :conflict
  )
}

fn dispute(said: [Mention], attribute: Attribute) -> Doubt {
  why = "The line says {values(said).join(" and ")}, which disagree."
  Doubt(attribute, phrases.positions(said), why)
}

// "Hex flange" narrows "hex" and "stainless steel" narrows "steel", so a line can say both.
fn gives_way(broad: Mention, narrow: Fact) -> Bool {
  if broad.fact == narrow { return true }
  if not " {narrow.value()} ".contains(" {broad.fact.value()} ") { return false }
  if narrow == trade_terms.zinc_flake { return false }  // It's no kind of zinc plating.

  // But "carbon steel" and "8.8" aren't stainless, and "clear zinc" isn't yellow. There's no
  // telling what rules out a name of the buyer's own.
  not (broad.is_precise
    and narrow is :material(_) | :finish(_)
    and trade_terms.all.any(term => term.facts.has(narrow)))
}

// A part can have several features, in any order.
fn features(edit line: Scan, mentions: [Mention]) -> Text? {
  for rivals in trade_terms.rival_features {
    said = still_trusted(line, mentions, :feature).filter(it => rivals.has(it.fact))
    if values(said).size > 1 { line.leave_unread(dispute(said, :feature)) }
  }

  names = values(still_trusted(line, mentions, :feature))
  if names.is_empty() { none } else { names.join(", ") }
}

fn values(mentions: [Mention]) -> List<Text> {
  var names = List<Text>()
  for mention in mentions {
    if not names.has(mention.fact.value()) { names.push(mention.fact.value()) }
  }

  names.sorted()
}
