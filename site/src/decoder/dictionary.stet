// The dictionary says what abbreviations and phrases stand for.
import json { Json }
import ../parts/part { Attribute, System }
import ./tokens { Token }

// A series gives the thread spacing once the diameter is known. "Metric" gives only the system.
pub table Series | label: Str | system: System? {
  unc            | "UNC"      | :inch
  unf            | "UNF"      | :inch
  coarse         | "coarse"   | none
  fine           | "fine"     | none
  metric         | "metric"   | :metric
}

pub type Fact =
  | head(Text)
  | material(Text)
  | finish(Text)
  | grade(Text)
  | drive(Text)
  | feature(Text)
  | series(Series)

pub Fact is Json

pub fn Fact.attribute(self) -> Attribute {
  match self {
    :head(_) => :head
    :material(_) => :material
    :finish(_) => :finish
    :grade(_) => :grade
    :drive(_) => :drive
    :feature(_) => :feature
    :series(_) => :spacing
  }
}

pub fn Fact.value(self) -> Str {
  match self {
    :head(name) | :material(name) | :finish(name) | :grade(name) | :drive(name) | :feature(name) =>
      name
    :series(series) => series.label
  }
}

// These are how the page and the exports show a gap. As a value, one would pass for a known
// attribute, and let its line join a group.
pub fn looks_like_a_gap(value: Str) -> Bool {
  value.is_blank() or value.trim().lower_ascii() is "?" | "unknown"
}

pub fn Fact.label(self) -> Text {
  "{if self is :series(_) { "Thread" } else { @attribute().label }}: {@value()}"
}

// A term with no facts, such as "screw", is understood but tells nothing about the part.
pub data Term { phrase: Text, facts: List<Fact> }
pub Term is Json

pub fn Term.has_gap(self) -> Bool { @facts.any(fact => looks_like_a_gap(fact.value())) }

pub fn in_words(facts: [Fact]) -> Text {
  if facts.is_empty() { "Ignored" } else { facts.map(fact => fact.label()).join(", ") }
}

// Two phrases are the same if only their case, spaces or punctuation differ, as "Gr.5" and "GR 5"
// do. The exception is "W/" by itself, which isn't "W".
pub fn key_of(phrase: Str) -> Text {
  words = tokens.split(phrase).filter(token => token.kind != :dash)
  if words is [only] { only.text } else { words.map(word => Text(in_a_phrase(word))).join(" ") }
}

fn in_a_phrase(word: Token) -> Str { word.text.trim_suffix("/") }

// `beginnings` has the first words of each longer phrase, so that a search knows when to stop.
// `spellings` has each phrase as it was written, since its key has lost the dash in "18-8".
pub type Dictionary {
  facts: Map<Text, List<Fact>>,
  beginnings: Set<Text>,
  spellings: Map<Text, Text>,
}
  // Wherever its terms came from, it can't pass a gap off as a known attribute.
  claim every _, meaning in @facts {
    every fact in meaning { fact.value() is not "" | "?" | "unknown" }
  }

// A later term takes the place of an earlier one that has the same phrase.
pub fn Dictionary.new(terms: [Term]) -> Dictionary {
  var facts = Map<Text, List<Fact>>(), beginnings = Set<Text>(), spellings = Map<Text, Text>()
  for term in terms {
    key = key_of(term.phrase)
    for at, byte in key.bytes {
      if byte == ' ' { _ = beginnings.add(key[..at]) }
    }

    spellings[key] = term.phrase

    // A term with a gap leaves its phrase unknown, for the buyer to teach again.
    if term.has_gap() { _ = facts.swap_remove(key) } else { facts[key] = term.facts }
  }

  Dictionary { facts, beginnings, spellings }
}

pub fn Dictionary.meaning(self, phrase: Str) -> List<Fact>? { @facts.get(key_of(phrase)) }

pub fn Dictionary.all_facts(self) -> List<Fact> {
  Set.of(@facts.values().flat_map(facts => facts)).keys()
}

// The phrases that stand for such a fact. Those that say the least besides come first.
pub fn Dictionary.phrases_for(self, is_wanted: fn(Fact) -> Bool) -> List<Text> {
  var found = List<Term>()
  for key, facts in @facts {
    if not facts.any(fact => is_wanted(fact)) { continue }
    found.push(Term { phrase: @spellings.get(key) else panic("a key has a spelling"), facts })
  }

  found.sorted_by(term => term.facts.size).map(term => term.phrase)
}

// `end` is the position after the phrase's last token.
pub data Found { end: Int, facts: List<Fact> }

// Finds the longest phrase that begins at `start`, among the tokens that are still left over.
pub fn Dictionary.find(self, line: [Token], start: Int) -> Found? {
  if line[start].kind == :dash { return none }
  var key = "", longest: Found? = none
  for at in start..line.size {
    if line[at].role != :leftover { break }
    if line[at].kind == :dash { continue }
    key.add(in_a_phrase(line[at]))
    if @facts.get(if at == start { line[at].text } else { key }) is some(facts) {
      longest = Found { end: at + 1, facts }
    }

    if not @beginnings.has(key) { break }
    key.add(" ")
  }

  longest
}
