import random
import ../catalog
import ../parts/exact
import ../parts/wording
import ./decode { decode }
import ./helpers { cut, part_of, parts_per_seed, reading, trade, with_gaps_from }

expect cut("hhcs 1/4-20x1ss") == "HHCS 1/4 - 20 X 1 SS"
expect cut("SCREW,CAP;(S/S)") == "SCREW CAP S S"
expect cut("¼\u{2033}-20\u{a0}× 1½''") == "1/4 IN - 20 X 1 1/2 IN"
expect cut("5\u{2044}16 brüniert") == "5/16 BRÜNIERT"

test "a point is read by its context" {
  expect cut(".250-20x.75 GR.5 No.10") == ".250 - 20 X .75 GR 5 NO 10"
}

test "tokens come in order, and no letter or digit falls between them" (description: Text) {
  var at = 0
  for token in split(description) {
    expect at <= token.start < token.end
    expect description[at..token.start].char_list()
      .all(char => not char.is_digit() and not is_letter(char))
    at = token.end
  }
}

test "an x that touches a word or a decimal comma still divides the size" {
  expect reading("#12 coarsex.750in") == "#12-24 x 3/4 in"
  expect reading("1/4-28 FINEX2 1/2 INCH") == "1/4-28 x 2-1/2 in"
  expect reading("1-1/2 inchx1 3/4 LG") == "1-1/2-? x 1-3/4 in"
  expect reading("M8 by 1,25 by 40") == "M8-1.25 x 40 mm"
}

test "words that are run together, or used as labels, are read" {
  expect wording.size(part_of(each("1/4-20UNCX1", "Dia: 1/4\", Length: 1\", TPI: 20")))
    == "1/4-20 x 1 in"
  expect wording.size(part_of("6MMX20MM")) == "M6-? x 20 mm"
  expect wording.size(part_of(each("10 UNF x 1/2", "10 gauge x 1/2, 32 TPI"))) == "#10-32 x 1/2 in"
  expect wording.size(part_of(each("1/2-13 x 13/2", "1/2-13 x 6.5 P"))) == "1/2-13 x 6-1/2 in"
}

test "a point between a word and a measure doesn't change the measure" {
  expect reading("3/8 DIA.2 IN. LG. UNC") == "3/8-16 x ? [.2] [IN] [LG]"
  expect reading("DIA.250, 20 TPI, LEN.750") == "1/4-20 x ? [LEN.750]"
  expect reading("DIA.8mm x 30 coarse") == "M8-1.25 x 30 mm"
  expect reading("1/4-20 by.75") == "1/4-20 x 3/4 in"
}

// "DIA.5" may be short for "DIA. 5" or for "DIA .5".
test "a measure that touches the word before it is read rightly or left in doubt" (seed: u64) {
  var rng = random.new(seed), misread = List<Text>()
  for _ in 0..parts_per_seed {
    meant = catalog.draw(edit rng).part()
    is_inch = meant.system() == :inch
    unit = if is_inch { catalog.one_of(edit rng, `"| IN`) } else { "MM" }
    length = meant.length?.measured_in(meant.system() else :inch) else panic("it's a whole part")
    across = touching(edit rng, meant.diameter() else panic("it's a whole part"), is_inch)
    along = touching(edit rng, length, is_inch)
    thread = wording.thread_size(meant)
    for text in [
      "{catalog.one_of(edit rng, "DIA|DIAM|DIAMETER")}{across}{unit} x {length.as_decimal()}{unit} LG",
      "DIA{across} x {length.as_decimal()} LG",
      "{thread} {catalog.one_of(edit rng, "LEN|LENGTH")}{along}{catalog.pick(edit rng, ["", unit])}",
      "{thread} {catalog.one_of(edit rng, "SCR|THD|HD")}{along}{catalog.pick(edit rng, [" LG", unit])}",
    ] {
      found = decode(text, trade).part
      if with_gaps_from(found, meant) != meant { misread.push("{text} is {wording.size(found)}") }
    }
  }

  expect misread == []
}

// Writes the amount so that it begins with a point, which is either its own or the word's.
fn touching(edit rng: random.Rng, amount: exact.Exact, is_inch: Bool) -> Text {
  if is_inch and rng.chance(0.3) and amount.as_fraction().has('/') {
    return ".{amount.as_fraction()}"
  }

  ".{amount.as_decimal().trim_prefix("0.")}"
}
