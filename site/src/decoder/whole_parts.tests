// Words known parts in many ways and orders, half of them with an attribute left out, and checks
// that each is read as that part or left in doubt, and never as another.
import random
import ../catalog
import ../parts/part { Part }
import ../parts/wording
import ../suppliers { Clarity, Style }
import ./decode { decode }
import ./helpers { parts_per_seed, trade, with_gaps_from }

test "a worded part is read as itself or left in doubt, and never as another" (seed: u64) {
  set_time_limit(2m)
  var rng = random.new(seed), misread = List<Text>()
  for _ in 0..parts_per_seed {
    fastener = catalog.draw(edit rng)
    for style in Style.all {
      gap = catalog.draw_gap(edit rng)
      worded = suppliers.word(edit rng, fastener, gap, style)
      found = decode(worded.text, trade).part
      if not is_fair_reading(found, fastener.part(gap), worded.clarity) {
        misread.push("{worded.text} is {wording.describe(found)}")
      }
    }
  }

  expect misread == []
}

// Only a certain part can join a group, so that has to be right however it was worded.
fn is_fair_reading(found: Part, meant: Part, clarity: Clarity) -> Bool {
  found == meant or match clarity {
    :clear => false
    :unclear => not found.is_certain() and with_gaps_from(found, meant) == meant
    :ambiguous => not found.is_certain()
  }
}

// Otherwise the test above could pass by excusing everything.
test "most drawn wordings have to be read exactly, and few are excused as ambiguous" {
  var rng = random.new(1), clarities = List<Clarity>()
  for _ in 0..1000 {
    (fastener, gap) = (catalog.draw(edit rng), catalog.draw_gap(edit rng))
    for style in Style.all {
      clarities.push(suppliers.word(edit rng, fastener, gap, style).clarity)
    }
  }

  expect clarities.count(it => it == :clear) * 4 >= clarities.size * 3
  expect clarities.count(it => it == :ambiguous) * 15 <= clarities.size
}

test "an unknown word at either end is highlighted, and changes nothing else" (seed: u64) {
  var rng = random.new(seed)
  for _ in 0..parts_per_seed {
    fastener = catalog.draw(edit rng)
    known = suppliers.word(edit rng, fastener, none, :chained).text
    stray = catalog.one_of(edit rng, "GALV|Acme|drilled|grün")
    text = catalog.one_of(edit rng, "{stray} {known}|{known} {stray}")
    expect (text, decode(text, trade).part) == (text, Part { ..fastener.part(), doubts: [stray] })
  }
}

test "a line that describes two sizes is never certain" (seed: u64) {
  var rng = random.new(seed), certain = List<Text>()
  for _ in 0..parts_per_seed {
    (first, other) = (catalog.draw(edit rng), catalog.draw(edit rng))
    second = catalog.Fastener { ..first, thread: other.thread, length: other.length }
    if first.part() == second.part() { continue }
    style = catalog.pick(edit rng, [Style.chained, :labeled, :mixed])
    text = suppliers.word(edit rng, first, none, style).text
      + ", "
      + suppliers.word(edit rng, second, none, style).text
    if decode(text, trade).part.is_certain() { certain.push(text) }
  }

  expect certain == []
}
