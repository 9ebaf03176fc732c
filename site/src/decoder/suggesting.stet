// Offers meanings for a new term. Known ones come first, so that a buyer who types "zinc plated" is
// led to the "zinc" that other lines already have, and doesn't make a second finish by accident.
import unicode
import ./dictionary { Dictionary, Fact }
import ./phrases
import ./scan { Scan }

pub fn known(search: Str, book: Dictionary) -> List<Fact> {
  var line = Scan(search)
  var found = Set.of(phrases.look_up(edit line, book, :after_size).map(mention => mention.fact))
  wanted = tidy(search)
  for fact in book.all_facts().sorted_by(fact => Int(fact.attribute())) {
    if unicode.lower(fact.label()).contains(wanted) { _ = found.add(fact) }
  }

  found.keys()
}

// The search as a new value of each attribute that doesn't have it yet.
pub fn novel(search: Str, book: Dictionary) -> List<Fact> {
  name = tidy(search)
  if dictionary.looks_like_a_gap(name) { return [] }
  taken = book.all_facts().map(fact => unicode.lower(fact.label()))
  facts: List<Fact> = [
    :head(name),
    :material(name),
    :finish(name),
    :grade(name),
    :drive(name),
    :feature(name),
  ]
  facts.filter(fact => not taken.has(unicode.lower(fact.label())))
}

fn tidy(text: Str) -> Text { unicode.lower(unicode.words(text).join(" ")) }
