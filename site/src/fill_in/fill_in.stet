// Fills in a description from a possible match's, by adding words to its end. phrasing.stet
// proposes them, and they're kept only if the decoder then reads the whole line as it should.
import ../decoder/decode { Reading, decode }
import ../decoder/dictionary { Dictionary }
import ../decoder/trade_terms
import ../parts/matching { compare }
import ../parts/part { Attribute, Part }
import ../parts/wording
import ../rules/assuming { Rulebook }
import ./phrasing

part proofs/fill_in

// The words for a grade give the material too, so they go first.
const order: List<Attribute> = [
  :diameter, :spacing, :length, :head, :grade, :material, :finish, :drive, :feature,
]

// Returns the whole new description, or none if there's nothing to add. `other` is the match's.
// Only its words count, since a value that was assumed for it would lose its mark here.
pub fn fill_in(
  description: Str,
  supplier: Str,
  other: Str,
  book: Dictionary,
  rulebook: Rulebook,
) -> Text? {
  spec said = decode(description, book)
  spec theirs = decode(other, book).part
  spec now = decode(result else description, book).part

  // What was typed stays at the front, and is read as it was before.
  claim if result is some(text) { text.starts_with(description) }
  claim keeps_everything(said.part, now)

  // Something is gained, from the match's own words and not its house rules.
  claim if result is not none { now != said.part }
  claim invents_nothing(said.part, now, theirs)

  // Nothing is highlighted, before or after.
  claim if result is not none {
    said.part.doubts.size == 0 and theirs.doubts.size == 0 and now.doubts.size == 0
  }

  // The line is never worded as a different part from its match, or as both plated and plain.
  claim if result is not none { compare(now, theirs) != :different }
  claim if said.says_plated and said.part.finish == none { now.finish != "plain" }

  offered = decode(other, book).part
  before = rulebook.read(description, supplier, book)
  text = try add_words(description, offered, order.filter(it => not before.part.has(it)), book)

  // The new words may bring in other rules, so that what was assumed has to be said after all.
  after = rulebook.read(text, supplier, book).part
  if before.assumed().all(it => wording.value(after, it) == wording.value(before.part, it)) {
    text
  } else {
    add_words(description, offered, order, book)
  }
}

fn add_words(description: Str, offered: Part, wanted: [Attribute], book: Dictionary) -> Text? {
  spec before = decode(description, book)
  claim if result is some(text) {
    now = decode(text, book).part
    text.starts_with(description)
      and now != before.part
      and is_faithful(before, now, offered)
      and before.part.doubts.is_empty()
      and offered.doubts.is_empty()
      and compare(before.part, offered) != :different
  }

  said = decode(description, book)
  if not said.part.doubts.is_empty() or not offered.doubts.is_empty() { return none }
  if compare(said.part, offered) == :different { return none }

  var draft = Draft { text: description, part: said.part }
  while draft.extended(said, offered, wanted, book) is some(longer) {
    invariant draft.text.starts_with(description) and draft.part == decode(draft.text, book).part
    invariant is_faithful(said, draft.part, offered)

    draft = longer
  }

  if draft.part == said.part { none } else { draft.text }
}

// A description on its way to being filled in, and what it's read as.
data Draft { text: Text, part: Part }

// Adds one phrase. `said` is the reading of the line as the buyer left it.
fn Draft.extended(
  self,
  said: Reading,
  offered: Part,
  wanted: [Attribute],
  book: Dictionary,
) -> Draft? {
  claim if result is some(longer) {
    longer.text.starts_with(@text)
      and longer.part == decode(longer.text, book).part
      and is_faithful(said, longer.part, offered)
  }

  for attribute in wanted {
    if said.part.has(attribute) or not is_due(attribute, @part, offered) { continue }
    for phrase in phrasing.phrases(@part, offered, attribute, book) {
      text = @text + phrasing.separator(@text) + phrase
      part = decode(text, book).part

      // Only the line's own series may give a spacing that the match doesn't, and not a new term's.
      if attribute != :diameter and not fits(@part.spacing(), part.spacing(), offered.spacing()) {
        continue
      }

      if gains(@part, part, attribute) and is_faithful(said, part, offered) {
        return Draft { text, part }
      }
    }
  }

  none
}

fn is_due(attribute: Attribute, part: Part, offered: Part) -> Bool {
  match attribute {
    :feature => part.feature != offered.feature

    // A diameter that was left out disagrees with the line's series, and so does its spacing.
    :spacing if offered.has(:diameter) and not part.has(:diameter) => false
    else => offered.has(attribute) and not part.has(attribute)
  }
}

// Each phrase has to add to those before it, which is also why the search ends.
fn gains(before: Part, after: Part, attribute: Attribute) -> Bool {
  after.has(attribute)
    and (attribute != :feature or after.features().size > before.features().size)
    and Attribute.all.all(it => after.has(it) or not before.has(it))
    and before.features().all(name => after.features().has(name))
}

// Whether `now` has all that the line said, and beyond that only what the match offers.
fn is_faithful(line: Reading, now: Part, offered: Part) -> Bool {
  said = line.part

  // A word such as UNF gives its own spacing once the line has a diameter.
  has_own_series = now.has(:diameter)
    and not said.has(:diameter)
    and not said.has(:spacing)
    and not offered.has(:spacing)
  is_plain_though_plated =
    line.says_plated and said.finish is none and now.finish == trade_terms.plain.value()
  has_due_features = if said.has(:feature) {
    now.feature == said.feature
  } else {
    now.features().all(name => offered.features().has(name))
  }

  now.doubts.is_empty()
    and fits(said.system(), now.system(), offered.system())
    and fits(said.diameter(), now.diameter(), offered.diameter())
    and (fits(said.spacing(), now.spacing(), offered.spacing()) or has_own_series)
    and fits(said.length, now.length, offered.length)
    and fits(said.head, now.head, offered.head)
    and fits(said.material, now.material, offered.material)
    and fits(said.finish, now.finish, offered.finish)
    and fits(said.grade, now.grade, offered.grade)
    and fits(said.drive, now.drive, offered.drive)
    and has_due_features
    and not is_plain_though_plated
}

fn fits<T: Equal>(said: T?, now: T?, offered: T?) -> Bool {
  now == said or (said is none and now == offered)
}
