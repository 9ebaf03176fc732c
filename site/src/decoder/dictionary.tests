import ./helpers { trade }
import ./trade_terms

fn meaning(book: Dictionary, text: Str) -> List<Fact>? { book.find(tokens.split(text), 0)?.facts }

test "case, spaces and punctuation don't matter" {
  expect meaning(trade, each("GR5", "gr. 5", "Gr-5")) == meaning(trade, "grade 5")
  expect meaning(trade, "s.s.") == [:material("stainless steel")]
}

test "the longest phrase wins" {
  expect meaning(trade, "hex bolt") == [:head("hex")]
  expect meaning(trade, "hex drive") == [:drive("hex socket")]
}

test "half a phrase, or half a word, means nothing" {
  expect meaning(trade, each("hot dip", "hexane")) is none
}

test "a later term replaces an earlier one" {
  book = Dictionary(trade_terms.all + [Term { phrase: "ms", facts: [:material("steel")] }])
  expect meaning(book, "MS") == [:material("steel")]
}

test "no built-in phrase is given twice" {
  expect Set.of(trade_terms.all.map(term => key_of(term.phrase))).size == trade_terms.all.size
}

test "the slash in W/ counts only when that's the whole phrase" {
  expect (meaning(trade, "w/"), meaning(trade, "w")) == ([], none)
  nut = Term { phrase: each("W/NUT", "w nut"), facts: [:feature("with nut")] }
  book = Dictionary(trade_terms.all + [nut])
  expect meaning(book, each("W/NUT", "W/ NUT", "W NUT")) == nut.facts
}
