// Words known parts in many ways and orders, half of them with an attribute left out, and checks
// that each is read as that part or left in doubt, and never as another.
import random
import ../catalog
import ../parts/exact
import ../parts/matching
import ../parts/part { Attribute, Part }
import ../parts/wording
import ../suppliers { Clarity, Style }
import ./decode { decode }
import ./dictionary { Dictionary, Term }
import ./helpers { is_held_open, names_of, parts_per_seed, trade, with_gaps_from }
import ./trade_terms

test "a worded part is read as itself or left in doubt, and never as another" (seed: u64) {
  set_time_limit(2m)
  var rng = random.new(seed), misread = List<Text>()
  for _ in 0..parts_per_seed {
    fastener = catalog.draw(edit rng)
    for style in Style.all {
      gap = catalog.draw_gap(edit rng)
      worded = suppliers.word(edit rng, fastener, gap, style)
      found = decode(worded.text, trade).part
      if not is_fair_reading(found, fastener.part(gap), worded.clarity) {
        misread.push("{worded.text} is {wording.describe(found)}")
      }
    }
  }

  expect misread == []
}

// Only a certain part can join a group, so that has to be right however it was worded.
fn is_fair_reading(found: Part, meant: Part, clarity: Clarity) -> Bool {
  found == meant or match clarity {
    :clear => false
    :unclear => not found.is_certain() and with_gaps_from(found, meant) == meant
    :ambiguous => not found.is_certain()
  }
}

// Otherwise the test above could pass by excusing everything.
test "most drawn wordings have to be read exactly, and few are excused as ambiguous" {
  var rng = random.new(1), clarities = List<Clarity>()
  for _ in 0..1000 {
    (fastener, gap) = (catalog.draw(edit rng), catalog.draw_gap(edit rng))
    for style in Style.all {
      clarities.push(suppliers.word(edit rng, fastener, gap, style).clarity)
    }
  }

  expect clarities.count(it => it == :clear) * 4 >= clarities.size * 3
  expect clarities.count(it => it == :ambiguous) * 15 <= clarities.size
}

test "an unknown word at either end is highlighted, and changes nothing else" (seed: u64) {
  var rng = random.new(seed)
  for _ in 0..parts_per_seed {
    fastener = catalog.draw(edit rng)
    known = suppliers.word(edit rng, fastener, none, :chained).text
    stray = catalog.one_of(edit rng, "GALV|Acme|drilled|grün")
    text = catalog.one_of(edit rng, "{stray} {known}|{known} {stray}")
    expect (text, decode(text, trade).part) == (text, Part { ..fastener.part(), doubts: [stray] })
  }
}

test "a line that describes two sizes is never certain" (seed: u64) {
  var rng = random.new(seed), certain = List<Text>()
  for _ in 0..parts_per_seed {
    (first, other) = (catalog.draw(edit rng), catalog.draw(edit rng))
    second = catalog.Fastener { ..first, thread: other.thread, length: other.length }
    if first.part() == second.part() { continue }
    style = catalog.pick(edit rng, [Style.chained, :labeled, :mixed])
    text = suppliers.word(edit rng, first, none, style).text
      + ", "
      + suppliers.word(edit rng, second, none, style).text
    if decode(text, trade).part.is_certain() { certain.push(text) }
  }

  expect certain == []
}

test "a slash in a metric size gives no measure that the line doesn't have" (seed: u64) {
  var rng = random.new(seed), misread = List<Text>()
  for _ in 0..parts_per_seed {
    fastener = catalog.draw(edit rng)
    if fastener.thread.system != :metric { continue }
    meant = fastener.part()
    across = wording.value(meant, :diameter) else panic("it's a whole part")
    pitch = meant.spacing()?.as_decimal() else panic("it's a whole part")
    length = fastener.length / catalog.one
    threaded = rng.between(2, length)
    for text in [
      "{across}/{pitch} x {length}",
      "{across}x{pitch}x{length}/{threaded}",
      "{across}-{pitch} x {length}/{threaded} mm",
      "{across}x{pitch}, {length}/{threaded} long",
    ] {
      found = decode(text, trade).part
      if wording.size(with_gaps_from(found, meant)) != wording.size(meant)
          or found.doubts.is_empty() {
        misread.push("{text} is {wording.describe(found)}")
      }
    }
  }

  expect misread == []
}

// "DIA.5" may be short for "DIA. 5" or for "DIA .5".
test "a measure that touches the word before it is read rightly or left in doubt" (seed: u64) {
  var rng = random.new(seed), misread = List<Text>()
  for _ in 0..parts_per_seed {
    meant = catalog.draw(edit rng).part()
    is_inch = meant.system() == :inch
    unit = if is_inch { catalog.one_of(edit rng, `"| IN`) } else { "MM" }
    length = meant.length?.measured_in(meant.system() else :inch) else panic("it's a whole part")
    across = touching(edit rng, meant.diameter() else panic("it's a whole part"), is_inch)
    along = touching(edit rng, length, is_inch)
    thread = wording.thread_size(meant)
    for text in [
      "{catalog.one_of(edit rng, "DIA|DIAM|DIAMETER")}{across}{unit} x {length.as_decimal()}{unit} LG",
      "DIA{across} x {length.as_decimal()} LG",
      "{thread} {catalog.one_of(edit rng, "LEN|LENGTH")}{along}{catalog.pick(edit rng, ["", unit])}",
      "{thread} {catalog.one_of(edit rng, "SCR|THD|HD")}{along}{catalog.pick(edit rng, [" LG", unit])}",
    ] {
      found = decode(text, trade).part
      if with_gaps_from(found, meant) != meant { misread.push("{text} is {wording.size(found)}") }
    }
  }

  expect misread == []
}

// Writes the amount so that it begins with a point, which is either its own or the word's.
fn touching(edit rng: random.Rng, amount: exact.Exact, is_inch: Bool) -> Text {
  if is_inch and rng.chance(0.3) and amount.as_fraction().has('/') {
    return ".{amount.as_fraction()}"
  }

  ".{amount.as_decimal().trim_prefix("0.")}"
}

test "a measure of something else is highlighted, and neither fills a gap nor changes a size" (
  seed: u64,
) {
  var rng = random.new(seed), misread = List<Text>()
  for _ in 0..parts_per_seed {
    (fastener, gap) = (catalog.draw(edit rng), catalog.draw_gap(edit rng))
    style = catalog.pick(edit rng, [Style.chained, :labeled, :mixed])
    known = suppliers.word(edit rng, fastener, gap, style)
    if known.clarity != :clear { continue }
    other = catalog.one_of(
      edit rng,
      "thread length _|THD LEN: _|_ thread length|_ THD LG|head dia _|head diameter: _|head size _|head _|drive _|drive size _",
    ).replace("_", catalog.one_of(edit rng, `3/4"|1 1/2 in|.4375"|5mm|13 mm`))
    text = catalog.pick(edit rng, ["{other}, {known.text}", "{known.text}, {other}"])
    found = decode(text, trade).part
    if (Part { ..found, doubts: [] }) != fastener.part(gap) or found.doubts.is_empty() {
      misread.push("{text} is {wording.describe(found)}")
    }
  }

  expect misread == []
}

test "a bolt with its length first joins no group, and is offered to its own part" (seed: u64) {
  var rng = random.new(seed), misread = List<Text>()
  for _ in 0..parts_per_seed {
    (fastener, other) = (catalog.draw(edit rng), catalog.draw(edit rng))
    (thread, meant) = (fastener.thread, fastener.part())
    if fastener.length <= thread.diameter { continue }

    // "16mm x 2mm" is also how an M16 and its pitch are written.
    is_like_a_pitch =
      16 * catalog.one <= fastener.length <= 20 * catalog.one and thread.diameter < 3 * catalog.one
    if is_like_a_pitch { continue }

    is_converted = thread.system == :inch and rng.chance(0.2)
    along = if is_converted {
      "{meant.length?.measured_in(:metric)?.as_decimal() else panic("it's exact")}mm"
    } else {
      suppliers.measure(edit rng, fastener.length, thread.system)
    }

    text = along
      + catalog.one_of(edit rng, suppliers.times)
      + suppliers.measure(edit rng, thread.diameter, thread.system)
      + catalog.one_of(edit rng, "| dia| {catalog.one_of(edit rng, thread.series)}")
      + ", {names_of(edit rng, fastener)}"
    found = decode(text, trade).part
    crosses_systems = other.thread.system != thread.system
      and matching.compare(found, Part { thread: other.part().thread }) != :different
    if not is_held_open(found, meant) or (crosses_systems and not is_converted) {
      misread.push("{text} is {wording.describe(found)}")
    }
  }

  expect misread == []
}

test "a tool's size, or a measure in brackets, is left over and is never the length" (seed: u64) {
  var rng = random.new(seed), misread = List<Text>()
  drives = trade_terms.all.filter(term => term.facts is [:drive(_)]).map(term => term.phrase)
  for _ in 0..parts_per_seed {
    fastener = catalog.draw(edit rng)
    gap: Attribute? = if rng.chance(0.7) { :length } else { none }
    known = suppliers.word(edit rng, fastener, gap, :chained).text
    size = catalog.one_of(edit rng, `3/16"|1 1/2"|1-1/8 in|7/16 in.|.4375 inch|½"|5mm|13 mm`)
    aside = if rng.chance(0.5) {
      "{size} {catalog.pick(edit rng, drives + ["wrench"])}"
    } else {
      catalog.one_of(edit rng, "(_)|( _ )|[_]").replace("_", size)
    }

    text = "{known}, {aside}"
    found = decode(text, trade).part
    if wording.size(found) != wording.size(fastener.part(gap)) or found.doubts.is_empty() {
      misread.push("{text} is {wording.describe(found)}")
    }
  }

  expect misread == []
}

test "a length with a decimal comma is read whole, or else held open" (seed: u64) {
  var rng = random.new(seed), misread = List<Text>()
  for _ in 0..parts_per_seed {
    (whole, decimals) = (rng.between(1, 150), catalog.one_of(edit rng, "5|0|25|75|50|375"))
    drawn = catalog.draw(edit rng)
    length = "{whole}{decimals.pad_end(4, '0')}".to_int() else panic("it's digits")
    fastener = catalog.Fastener { ..drawn, length, feature: none }
    meant = fastener.part()
    unit = if meant.system() == :inch { `"` } else { " mm" }
    form = catalog.one_of(edit rng, "x_| x _{unit}| length _| _{unit}| _ LG|, _{unit} long")
    text = wording.thread_size(meant)
      + form.replace("_", "{whole},{decimals}")
      + ", {names_of(edit rng, fastener)}"
    found = decode(text, trade).part
    if found != meant and not is_held_open(found, meant) {
      misread.push("{text} is {wording.describe(found)}")
    }
  }

  expect misread == []
}

test "no letter by itself is passed over" {
  letter = each("ABCDEFGHIJKLMNOPQRSTUVWXYZ".char_list())
  line = "HHCS 1/4-20 x 1 STL ZP{each(" ", ", ", " W/", " w/ ")}{letter}"
  expect decode(line, trade).part.doubts == ["{letter}"]
}

test "a W is a word like any other, but with a slash it changes nothing" (seed: u64) {
  var rng = random.new(seed), misread = List<Text>()
  taught = Dictionary(trade_terms.all + [Term { phrase: "W", facts: [:feature("Whitworth")] }])
  for _ in 0..parts_per_seed / 2 {
    fastener = catalog.Fastener { ..catalog.draw(edit rng), feature: none }
    (known, meant) = (suppliers.word(edit rng, fastener, none, :chained).text, fastener.part())
    before_digit = if known[0].is_digit() { "|W*" } else { "" }
    lone = catalog.one_of(edit rng, "W *|W-*|W /*|W, *|* W|* W/W|* (W){before_digit}")
    slashed = catalog.one_of(edit rng, "W/*|w/ *|* W/")
    for (form, untaught_part, taught_part) in [
      (lone, Part { ..meant, doubts: ["W"] }, Part { ..meant, feature: "Whitworth" }),
      (slashed, meant, meant),
    ] {
      text = form.replace("*", known)
      if (decode(text, trade).part, decode(text, taught).part) != (untaught_part, taught_part) {
        misread.push(text)
      }
    }
  }

  expect misread == []
}

test "a labeled pitch is the same with a decimal comma, wherever it stands" (seed: u64) {
  var rng = random.new(seed), misread = List<Text>()
  for _ in 0..parts_per_seed {
    fastener = catalog.Fastener { ..catalog.draw(edit rng), feature: none }
    if fastener.thread.system != :metric { continue }
    gap: Attribute? = if rng.chance(0.5) { :length } else { none }
    (whole, hundredths) =
      (fastener.thread.spacing / catalog.one, fastener.thread.spacing / 100 % 100)
    decimals =
      catalog.pick(edit rng, [hundredths.zero_pad(2), hundredths.zero_pad(2).trim_suffix("0")])
    label = catalog.one_of(edit rng, "pitch _|pitch _ mm|Pitch: _mm|thread pitch=_")
    across = fastener.part().diameter()?.as_decimal() else panic("it's a whole part")
    var phrases: List<Text> = [
      label.replace("_", "{whole},{decimals}"),
      catalog.one_of(edit rng, "M_|_ mm dia").replace("_", across),
      names_of(edit rng, fastener),
    ]
    if gap is none {
      along = "{fastener.length / catalog.one} mm"
      phrases.push(catalog.one_of(edit rng, "_ long|length _").replace("_", along))
    }

    rng.shuffle(edit phrases)
    text = phrases.join(catalog.one_of(edit rng, ", |; | "))
    found = decode(text, trade).part
    if found != fastener.part(gap) { misread.push("{text} is {wording.describe(found)}") }
  }

  expect misread == []
}

test "a whole pitch and a length stay apart, unless together they're a pitch that's sold" {
  (across, pitch, sold) =
    each((6, 1, ""), (8, 1, "25"), (12, 1, "5 25 50 75"), (20, 2, "5 50"), (36, 3, "5 50"))
  label = each("long", "LG", "length")
  for length in 4..=120 {
    apart = "M{across}-{pitch} x {length} mm"
    line = "M{across}, pitch {pitch},{length} mm"
    expect wording.size(decode("{line} {label}", trade).part) == apart
    if " {sold} ".contains(" {length} ") { continue }
    expect (line, wording.size(decode(line, trade).part)) == (line, apart)
  }
}

test "a diameter with a decimal comma is read whole, or else held open" (seed: u64) {
  var rng = random.new(seed), misread = List<Text>()
  for _ in 0..parts_per_seed {
    fastener = catalog.Fastener { ..catalog.draw(edit rng), feature: none }
    is_inch = fastener.thread.system == :inch
    (across, spacing) = catalog.pick(edit rng, if is_inch { odd_inches } else { odd_millimeters })
    (unit, length) = (if is_inch { `"` } else { " mm" }, "{rng.between(2, 40)}")
    forms = "D_ x L_|D_ x L_ coarse|D_ x S x L|D_-S x L|D_ x S|ØD_, L_ long|L_ long, D_ dia"
    form = catalog.one_of(edit rng, if is_inch { forms } else { "{forms}|MD x S x L|MD x L_" })

    // "16 mm x 2 mm" is also how a diameter and a pitch are written.
    if not is_inch and length.size == 1 and form.contains("x L_") and not form.has('S') { continue }
    names = names_of(edit rng, fastener)
    size = form.replace("_", unit).replace("S", spacing).replace("L", length)
    text = "{size.replace("D", across.replace(".", ","))}, {names}"
    meant = decode("{across}{unit} dia, pitch {spacing}, {length}{unit} long, {names}", trade).part
    expect meant.is_certain()
    found = decode(text, trade).part
    if found.diameter() != meant.diameter() and not is_held_open(found, meant) {
      misread.push("{text} is {wording.describe(found)}")
    }
  }

  expect misread == []
}

// Each is a diameter that isn't whole, and a spacing for it.
const odd_inches: List<(Text, Text)> = [("0.25", "20"), ("0.5", "13"), ("1.25", "7"), ("1.5", "6")]

const odd_millimeters: List<(Text, Text)> = [
  ("1.6", "0.35"), ("2.5", "0.45"), ("3.5", "0.6"), ("4.2", "0.7"), ("6.3", "1"), ("6.35", "1.27"),
  ("12.7", "1.75"),
]

test "counts after a size join no group, and rule out no match" (seed: u64) {
  var rng = random.new(seed), misread = List<Text>()
  for _ in 0..parts_per_seed {
    fastener = catalog.Fastener { ..catalog.draw(edit rng), feature: none }
    (meant, gap) = (fastener.part(), catalog.one_of(edit rng, " | - "))
    counts = "{5 * rng.between(1, 100)}/{catalog.one_of(edit rng, "50|100|250|500|600|1000|2500")}"

    // Where there's no length, the counts follow the thread's last whole number.
    thread = wording.thread_size(meant)
    size = if thread.has('.') or rng.chance(0.7) {
      wording.size(meant).cut_last(' ').0
    } else {
      thread
    }

    text = "{size}{gap}{counts} {names_of(edit rng, fastener)}"
    found = decode(text, trade).part
    if not is_held_open(found, meant) { misread.push("{text} is {wording.size(found)}") }
  }

  expect misread == []
}

test "a count before a thread joins no group and rules out no match, unless they make a thread" {
  var misread = List<Text>()
  for thread in catalog.threadings {
    if thread.system != :inch or thread.gauge is not none or thread.diameter >= catalog.one {
      continue
    }

    diameter = exact.Exact { units: thread.diameter * (exact.scale / catalog.one) }
    written = "{diameter.as_fraction()}-{thread.spacing / catalog.one}"
    for count in 1..=12 {
      // Real threads have up to 32 turns along a length of one diameter, as 1-1/4-20 has.
      across = count * catalog.one + thread.diameter
      if across * thread.spacing <= 32 * catalog.one * catalog.one { continue }
      for ending in [" x 1", " x 4", " x 4 UNC", " x 4 UNF", `, 6" long`, ""] {
        meant = decode("HHCS {written}{ending}", trade).part
        for gap in [" ", " - "] {
          text = "HHCS pack of {count}{gap}{written}{ending}"
          found = decode(text, trade).part
          if not is_held_open(found, meant) { misread.push("{text} is {wording.size(found)}") }
        }
      }
    }
  }

  expect misread == []
}
