// A comma between digits: inside a metric size, after "pitch", and beside leftover digits.
import random
import test_tabs
import ../catalog
import ../parts/wording
import ../views/helpers as page { details, groups, highlighted, open_with }
import ./decode { decode }
import ./helpers { cut, is_held_open, names_of, parts_per_seed, reading, trade }

test "a comma is read by its context" {
  expect cut("M2,5x0,45x10") == "M 2.5 X 0.45 X 10"
  expect cut("M6x20,8.8") == "M 6 X 20 8.8"
  expect cut("M3x5,8.8") == "M 3 X 5 8.8"
  expect cut("M3x5,18-8") == "M 3 X 5 18 - 8"
  expect cut("M8-1,25,A325-1,80mm") == "M 8 - 1.25 A 325 - 1 80 MM"
  expect cut("M8x1,25-6g") == "M 8 X 1.25 - 6 G"
  expect cut("1/4-20x1,18-8") == "1/4 - 20 X 1 18 - 8"
}

test "a comma before a length isn't a decimal point" {
  expect reading("M5,10 mm long,0.8 pitch") == "M5-0.8 x 10 mm"
  expect reading("M3,5 mm long") == "M3-? x 5 mm"
  expect reading("M5,20mm") == "M5-? x 20 mm"
  expect reading(each("M8x1,40mm long", "M8,P1,40 mm length,zinc")) == "M8-1 x 40 mm"
  expect reading(each("M8x1,25 length 40", "M8x1,25 mm length: 40")) == "M8-1.25 x 40 mm"
  expect reading("M2,5x0,45x4,5 mm long") == "M2.5-0.45 x 4.5 mm"
  expect reading("M2x2,5 mm long") == "M2-? x 2.5 mm"
}

test "the decimals of a pitch aren't a diameter, and a grade takes no label from a length" {
  expect reading(each("M8, pitch 1,25 mm x 30", "pitch 1,25 mm, M8, 30 mm long"))
    == "M8-1.25 x 30 mm"
  expect reading("M8, pitch 1,25 mm length 8.8 zinc") == "M8-1 x 25 mm"
  expect reading("M8, pitch 1,18-8") == "M8-1 x ?"
  expect reading(`1/4 dia, pitch 20,1"`) == "1/4-20 x 1 in"
}

test "a labeled pitch is the same with a decimal comma, wherever it stands" (seed: u64) {
  var rng = random.new(seed), misread = List<Text>()
  for _ in 0..parts_per_seed {
    fastener = catalog.Fastener { ..catalog.draw(edit rng), feature: none }
    if fastener.thread.system != :metric { continue }
    gap: Attribute? = if rng.chance(0.5) { :length } else { none }
    (whole, hundredths) =
      (fastener.thread.spacing / catalog.one, fastener.thread.spacing / 100 % 100)
    decimals =
      catalog.pick(edit rng, [hundredths.zero_pad(2), hundredths.zero_pad(2).trim_suffix("0")])
    label = catalog.one_of(edit rng, "pitch _|pitch _ mm|Pitch: _mm|thread pitch=_")
    across = fastener.part().diameter()?.as_decimal() else panic("it's a whole part")
    var phrases: List<Text> = [
      label.replace("_", "{whole},{decimals}"),
      catalog.one_of(edit rng, "M_|_ mm dia").replace("_", across),
      names_of(edit rng, fastener),
    ]
    if gap is none {
      along = "{fastener.length / catalog.one} mm"
      phrases.push(catalog.one_of(edit rng, "_ long|length _").replace("_", along))
    }

    rng.shuffle(edit phrases)
    text = phrases.join(catalog.one_of(edit rng, ", |; | "))
    found = decode(text, trade).part
    if found != fastener.part(gap) { misread.push("{text} is {wording.describe(found)}") }
  }

  expect misread == []
}

test "a whole pitch and a length stay apart, unless together they're a pitch that's sold" {
  (across, pitch, sold) =
    each((6, 1, ""), (8, 1, "25"), (12, 1, "5 25 50 75"), (20, 2, "5 50"), (36, 3, "5 50"))
  label = each("long", "LG", "length")
  for length in 4..=120 {
    apart = "M{across}-{pitch} x {length} mm"
    line = "M{across}, pitch {pitch},{length} mm"
    expect wording.size(decode("{line} {label}", trade).part) == apart
    if " {sold} ".contains(" {length} ") { continue }
    expect (line, wording.size(decode(line, trade).part)) == (line, apart)
  }
}

test "a decimal comma after pitch doesn't make a length" with test_tabs {
  tab = open_with([
    "Hex bolt M8, pitch 1,25 mm, 8.8 zinc",
    "HHCS M8x1x25 8.8 ZP",
    "HHCS M8x1.25x30 8.8 ZP",
    "HHCS M10 x 40 pitch 1,25 8.8 ZP",
    "HHCS M10x1.25x40 8.8 ZP",
  ])
  expect groups(tab) == ["M10-1.25 x 40 mm, hex head, class 8.8 steel, zinc finish"]
  expect highlighted(tab) == []
  expect details(tab, 1)
    == ["M8-1.25 x ?, hex head, class 8.8 steel, zinc finish", "Line 3 · Confirm length"]
}

test "a comma after pitch still divides it from what can only be a length" with test_tabs {
  sizes = ["M6, pitch 1,20 mm", "M8, pitch 1,25 mm long"]
  tab = open_with(sizes.map(size => "Hex bolt {size}, 8.8 zinc"))
  expect details(tab, 1) == ["M6-1 x 20 mm, hex head, class 8.8 steel, zinc finish"]
  expect details(tab, 2) == ["M8-1 x 25 mm, hex head, class 8.8 steel, zinc finish"]
}

test "neither half of a number with a comma in it is the length" {
  expect reading("M6x1x12,5mm") == "M6-1 x ? [12,5mm]"
  expect reading("M6x1 12,5 mm long") == "M6-1 x ? [12,5 mm long]"
  expect reading("M6x1 120,5mm") == "M6-1 x ? [120,5mm]"
  expect reading(`7/8-9 120,75"`) == `7/8-9 x ? [120,75"]`
  expect reading("1/2 x 13 x 1,25") == "1/2-13 x ? [1,25]"
}

test "a length is still read if a space, a unit or a known word is beside the comma" {
  expect reading("HHCS M6x1x12,8.8,ZP") == "M6-1 x 12 mm"
  expect reading(each("M6x1x12, 5", "M6x1x12 ,5", "M6x1x12;5", "M6x1x12mm,5")) == "M6-1 x 12 mm [5]"
  expect reading(`1/4-20 Type 1,2" long`) == "1/4-20 x 2 in [1]"
}

test "a length with a decimal comma is read whole, or else held open" (seed: u64) {
  var rng = random.new(seed), misread = List<Text>()
  for _ in 0..parts_per_seed {
    (whole, decimals) = (rng.between(1, 150), catalog.one_of(edit rng, "5|0|25|75|50|375"))
    drawn = catalog.draw(edit rng)
    length = "{whole}{decimals.pad_end(4, '0')}".to_int() else panic("it's digits")
    fastener = catalog.Fastener { ..drawn, length, feature: none }
    meant = fastener.part()
    unit = if meant.system() == :inch { `"` } else { " mm" }
    form = catalog.one_of(edit rng, "x_| x _{unit}| length _| _{unit}| _ LG|, _{unit} long")
    text = wording.thread_size(meant)
      + form.replace("_", "{whole},{decimals}")
      + ", {names_of(edit rng, fastener)}"
    found = decode(text, trade).part
    if found != meant and not is_held_open(found, meant) {
      misread.push("{text} is {wording.describe(found)}")
    }
  }

  expect misread == []
}

test "a length with a comma in it is offered to both bolts that it could be" with test_tabs {
  tab = open_with(["12,5", "12.5", "12"].map(length => "HHCS M6x1x{length} 8.8 ZP"))
  expect highlighted(tab) == ["12,5"]
  expect details(tab, 1) == [
    "M6-1 x ?, hex head, class 8.8 steel, zinc finish, [unread: 12,5]",
    "Line 2 · Confirm length, “12,5”",
    "Line 3 · Confirm length, “12,5”",
  ]
}

test "neither half of a number with a comma in it is the diameter" {
  expect reading("M6,3 x 25") == "M?-? x 25 mm [6,3]"
  expect reading("3,5 mm x 0.6 x 16") == "M?-0.6 x 16 mm [3,5]"
  expect reading("3,5 mm x 16 mm coarse") == "M?-? x 16 mm [3,5]"
  expect reading(`0,5" x 13 x 2`) == `?-? x ? [0,5" x 13] [x] [2]`
  expect reading("6,35 mm x 4") == "M?-? x ? [6,35 mm x 4]"
  expect decode(`4,8 x 1"`, trade).part.thread is none
  expect reading("M8,30,20mm") == "M?-? x ? [8,30,20mm]"
}

test "a diameter is still read if a space, a sign or a known word is beside the comma" {
  expect reading(each("M8,30mm", "M8,8.8,x 30", "304,8 mm x 30")) == "M8-? x 30 mm"
  expect reading(each("3, 5 mm x 16", "3;5 mm x 16", "3,M5 x 16", "5 mm dia,3 x 16"))
    == "M5-? x 16 mm [3]"
  expect reading(each("10-32,3 x 1", "10/32,3 x 1")) == "#10-32 x 1 in [3]"
}

test "a diameter with a decimal comma is read whole, or else held open" (seed: u64) {
  var rng = random.new(seed), misread = List<Text>()
  for _ in 0..parts_per_seed {
    fastener = catalog.Fastener { ..catalog.draw(edit rng), feature: none }
    is_inch = fastener.thread.system == :inch
    (across, spacing) = catalog.pick(edit rng, if is_inch { odd_inches } else { odd_millimeters })
    (unit, length) = (if is_inch { `"` } else { " mm" }, "{rng.between(2, 40)}")
    forms = "D_ x L_|D_ x L_ coarse|D_ x S x L|D_-S x L|D_ x S|ØD_, L_ long|L_ long, D_ dia"
    form = catalog.one_of(edit rng, if is_inch { forms } else { "{forms}|MD x S x L|MD x L_" })

    // "16 mm x 2 mm" is also how a diameter and a pitch are written.
    if not is_inch and length.size == 1 and form.contains("x L_") and not form.has('S') { continue }
    names = names_of(edit rng, fastener)
    size = form.replace("_", unit).replace("S", spacing).replace("L", length)
    text = "{size.replace("D", across.replace(".", ","))}, {names}"
    meant = decode("{across}{unit} dia, pitch {spacing}, {length}{unit} long, {names}", trade).part
    expect meant.is_certain()
    found = decode(text, trade).part
    if found.diameter() != meant.diameter() and not is_held_open(found, meant) {
      misread.push("{text} is {wording.describe(found)}")
    }
  }

  expect misread == []
}

// Each is a diameter that isn't whole, and a spacing for it.
const odd_inches: List<(Text, Text)> = [("0.25", "20"), ("0.5", "13"), ("1.25", "7"), ("1.5", "6")]

const odd_millimeters: List<(Text, Text)> = [
  ("1.6", "0.35"), ("2.5", "0.45"), ("3.5", "0.6"), ("4.2", "0.7"), ("6.3", "1"), ("6.35", "1.27"),
  ("12.7", "1.75"),
]

test "a diameter with a comma in it is offered to the screw that it could be" with test_tabs {
  sizes = ["3,5 mm x 16 mm", "3.5 mm x 16 mm", "M3,5 x 16 mm"]
  tab = open_with(sizes.map(size => "Pan head screw {size} steel zinc"))
  expect highlighted(tab) == ["3,5"]
  expect details(tab, 1) == [
    "M?-? x 16 mm, pan head, steel, zinc finish, [unread: 3,5]",
    "Line 2 · Confirm diameter, thread spacing, “3,5”",
    "Line 3 · Confirm diameter, thread spacing, “3,5”",
  ]
  expect details(tab, 3)[0] == "M3.5-? x 16 mm, pan head, steel, zinc finish"
}
