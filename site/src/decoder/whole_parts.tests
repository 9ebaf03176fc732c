// Words known parts in many ways and orders, half of them with an attribute left out, and checks
// that each is read as that part or left in doubt, and never as another.
import random
import ../catalog
import ../parts/exact
import ../parts/part { Part }
import ../parts/wording
import ../suppliers { Clarity, Style }
import ./decode { decode }
import ./dictionary { Dictionary, Term }
import ./helpers { parts_per_seed, trade, with_gaps_from }
import ./trade_terms

test "a worded part is read as itself or left in doubt, and never as another" (seed: u64) {
  set_time_limit(2m)
  var rng = random.new(seed), misread = List<Text>()
  for _ in 0..parts_per_seed {
    fastener = catalog.draw(edit rng)
    for style in Style.all {
      gap = catalog.draw_gap(edit rng)
      worded = suppliers.word(edit rng, fastener, gap, style)
      found = decode(worded.text, trade).part
      if not is_fair_reading(found, fastener.part(gap), worded.clarity) {
        misread.push("{worded.text} is {wording.describe(found)}")
      }
    }
  }

  expect misread == []
}

// Only a certain part can join a group, so that has to be right however it was worded.
fn is_fair_reading(found: Part, meant: Part, clarity: Clarity) -> Bool {
  found == meant or match clarity {
    :clear => false
    :unclear => not found.is_certain() and with_gaps_from(found, meant) == meant
    :ambiguous => not found.is_certain()
  }
}

// Otherwise the test above could pass by excusing everything.
test "most drawn wordings have to be read exactly, and few are excused as ambiguous" {
  var rng = random.new(1), clarities = List<Clarity>()
  for _ in 0..1000 {
    (fastener, gap) = (catalog.draw(edit rng), catalog.draw_gap(edit rng))
    for style in Style.all {
      clarities.push(suppliers.word(edit rng, fastener, gap, style).clarity)
    }
  }

  expect clarities.count(it => it == :clear) * 4 >= clarities.size * 3
  expect clarities.count(it => it == :ambiguous) * 15 <= clarities.size
}

test "an unknown word at either end is highlighted, and changes nothing else" (seed: u64) {
  var rng = random.new(seed)
  for _ in 0..parts_per_seed {
    fastener = catalog.draw(edit rng)
    known = suppliers.word(edit rng, fastener, none, :chained).text
    stray = catalog.one_of(edit rng, "GALV|Acme|drilled|grün")
    text = catalog.one_of(edit rng, "{stray} {known}|{known} {stray}")
    expect (text, decode(text, trade).part) == (text, Part { ..fastener.part(), doubts: [stray] })
  }
}

test "a line that describes two sizes is never certain" (seed: u64) {
  var rng = random.new(seed), certain = List<Text>()
  for _ in 0..parts_per_seed {
    (first, other) = (catalog.draw(edit rng), catalog.draw(edit rng))
    second = catalog.Fastener { ..first, thread: other.thread, length: other.length }
    if first.part() == second.part() { continue }
    style = catalog.pick(edit rng, [Style.chained, :labeled, :mixed])
    text = suppliers.word(edit rng, first, none, style).text
      + ", "
      + suppliers.word(edit rng, second, none, style).text
    if decode(text, trade).part.is_certain() { certain.push(text) }
  }

  expect certain == []
}

test "a slash in a metric size gives no measure that the line doesn't have" (seed: u64) {
  var rng = random.new(seed), misread = List<Text>()
  for _ in 0..parts_per_seed {
    fastener = catalog.draw(edit rng)
    if fastener.thread.system != :metric { continue }
    meant = fastener.part()
    across = wording.value(meant, :diameter) else panic("it's a whole part")
    pitch = meant.spacing()?.as_decimal() else panic("it's a whole part")
    length = fastener.length / catalog.one
    threaded = rng.between(2, length)
    for text in [
      "{across}/{pitch} x {length}",
      "{across}x{pitch}x{length}/{threaded}",
      "{across}-{pitch} x {length}/{threaded} mm",
      "{across}x{pitch}, {length}/{threaded} long",
    ] {
      found = decode(text, trade).part
      if wording.size(with_gaps_from(found, meant)) != wording.size(meant)
          or found.doubts.is_empty() {
        misread.push("{text} is {wording.describe(found)}")
      }
    }
  }

  expect misread == []
}

// "DIA.5" may be short for "DIA. 5" or for "DIA .5".
test "a measure that touches the word before it is read rightly or left in doubt" (seed: u64) {
  var rng = random.new(seed), misread = List<Text>()
  for _ in 0..parts_per_seed {
    meant = catalog.draw(edit rng).part()
    is_inch = meant.system() == :inch
    unit = if is_inch { catalog.one_of(edit rng, `"| IN`) } else { "MM" }
    length = meant.length?.measured_in(meant.system() else :inch) else panic("it's a whole part")
    across = touching(edit rng, meant.diameter() else panic("it's a whole part"), is_inch)
    along = touching(edit rng, length, is_inch)
    thread = wording.thread_size(meant)
    for text in [
      "{catalog.one_of(edit rng, "DIA|DIAM|DIAMETER")}{across}{unit} x {length.as_decimal()}{unit} LG",
      "DIA{across} x {length.as_decimal()} LG",
      "{thread} {catalog.one_of(edit rng, "LEN|LENGTH")}{along}{catalog.pick(edit rng, ["", unit])}",
      "{thread} {catalog.one_of(edit rng, "SCR|THD|HD")}{along}{catalog.pick(edit rng, [" LG", unit])}",
    ] {
      found = decode(text, trade).part
      if with_gaps_from(found, meant) != meant { misread.push("{text} is {wording.size(found)}") }
    }
  }

  expect misread == []
}

// Writes the amount so that it begins with a point, which is either its own or the word's.
fn touching(edit rng: random.Rng, amount: exact.Exact, is_inch: Bool) -> Text {
  if is_inch and rng.chance(0.3) and amount.as_fraction().has('/') {
    return ".{amount.as_fraction()}"
  }

  ".{amount.as_decimal().trim_prefix("0.")}"
}

test "no letter by itself is passed over" {
  letter = each("ABCDEFGHIJKLMNOPQRSTUVWXYZ".char_list())
  line = "HHCS 1/4-20 x 1 STL ZP{each(" ", ", ", " W/", " w/ ")}{letter}"
  expect decode(line, trade).part.doubts == ["{letter}"]
}

test "a W is a word like any other, but with a slash it changes nothing" (seed: u64) {
  var rng = random.new(seed), misread = List<Text>()
  taught = Dictionary(trade_terms.all + [Term { phrase: "W", facts: [:feature("Whitworth")] }])
  for _ in 0..parts_per_seed / 2 {
    fastener = catalog.Fastener { ..catalog.draw(edit rng), feature: none }
    (known, meant) = (suppliers.word(edit rng, fastener, none, :chained).text, fastener.part())
    before_digit = if known[0].is_digit() { "|W*" } else { "" }
    lone = catalog.one_of(edit rng, "W *|W-*|W /*|W, *|* W|* W/W|* (W){before_digit}")
    slashed = catalog.one_of(edit rng, "W/*|w/ *|* W/")
    for (form, untaught_part, taught_part) in [
      (lone, Part { ..meant, doubts: ["W"] }, Part { ..meant, feature: "Whitworth" }),
      (slashed, meant, meant),
    ] {
      text = form.replace("*", known)
      if (decode(text, trade).part, decode(text, taught).part) != (untaught_part, taught_part) {
        misread.push(text)
      }
    }
  }

  expect misread == []
}
