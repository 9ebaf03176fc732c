import ../decoder/helpers { trade }
import ../parts/wording

const stainless_is_plain = Rule { material: "stainless steel", assumes: :finish("plain") }
const metric_is_coarse = Rule { system: :metric, assumes: :coarse }
const zinc_is_steel = Rule { finish: "zinc", assumes: :material("steel", none) }

fn under_rules(description: Str, rules: [Rule], supplier: Str = "") -> Reading {
  Rulebook(rules).read(description, supplier, trade)
}

// The assumed values, as in "1 mm, plain".
fn assumed(description: Str, rules: [Rule], supplier: Str = "") -> Text {
  reading = under_rules(description, rules, supplier)
  reading.assumed().filter_map(attribute => wording.value(reading.part, attribute)).join(", ")
}

test "the usual rules fill just what a clean line leaves out" {
  rules = [stainless_is_plain, metric_is_coarse, zinc_is_steel]
  expect assumed("DIN 912 M6x20 A2", rules) == "1 mm, plain"
  expect assumed("SHCS M6x0.75x20 A2", rules) == "plain"
  expect assumed("PPHMS 8-32 x 1/2 ZP", rules) == "steel"
  for description in [
    "HHCS 1/4-20 x 1 SS black oxide", "HHCS 1/4-20 x 1 brass ZP", "HHCS 1/4 x 1 GR5 ZP",
    "HHCS 1/4-20 x 1 SS coated", "HHCS 1/4-20 x 1 SS BLK", "HHCS 1/4-20 x 1 YZ", "metric",
    "HHCS M6x20 SS ZP BO",
  ] {
    expect under_rules(description, rules).part == decode(description, trade).part
    expect assumed(description, rules) == ""
  }
}

test "a supplier's rule beats one for all, even where it then fills nothing" {
  rules = [metric_is_coarse, Rule { supplier: "Eisen", system: :metric, assumes: :fine }]
  expect assumed("HHCS M8x20 8.8 ZP", rules, each("Eisen", "EISEN", " eisen ")) == "1 mm"
  expect assumed("HHCS M8x20 8.8 ZP", rules, each("Allied", "Eisenwerk", "")) == "1.25 mm"
  expect assumed("HHCS M10x20 8.8 ZP", rules, "Allied") == "1.5 mm"
  bare = under_rules("HHCS M10x20 8.8 ZP", rules, "Eisen")
  expect bare.part.spacing() is none and not bare.pieces.any(piece => piece.is_doubtful())
}

test "capitals don't matter outside ASCII either" {
  rules = [Rule { supplier: "Müller", assumes: :coarse }]
  expect assumed("M8", rules, "MÜLLER") == "1.25 mm"
  expect assumed("M8", rules, "Muller") == ""
}

test "winners that disagree fill nothing, and are both named" {
  var rules: List<Rule> = [stainless_is_plain, Rule { head: "hex", assumes: :finish("passivated") }]
  if each(false, true) { rules.reverse() }
  (hex, socket) = ("HHCS 1/4-20 x 1 SS", "SHCS 1/4-20 x 1 SS")
  expect under_rules(hex, rules).rulings
    == [Ruling { attribute: :finish, winners: [0, 1], outcome: :disputed }]

  rules.push(Rule { ..stainless_is_plain, supplier: "Allied", assumes: :finish("passivated") })
  expect [hex, socket].map(it => assumed(it, rules, "Allied")) == ["passivated", "passivated"]
  expect [hex, socket].map(it => assumed(it, rules, "Crane")) == ["", "plain"]
}

test "a condition never sees an assumed value" {
  rules = [zinc_is_steel, Rule { material: "steel", assumes: :coarse }]
  expect assumed("HHCS 3/8 x 1 steel ZP", rules) == "16 TPI"
  expect assumed("HHCS 3/8 x 1 ZP", rules) == "steel"
  expect assumed("HEX BOLT 3/4 X 12 A307 HDG", rules) == "10 TPI"
  expect assumed("HEX BOLT 3/4 X 16 A307 HDG", rules) == ""
  expect assumed("M6x1", [Rule { assumes: :material("stainless steel", none) }, stainless_is_plain])
    == "stainless steel"
}

test "a grade comes only from rules for the line's material" {
  rules = [Rule { supplier: "Dockside", assumes: :material("stainless steel", "18-8") }]
  expect assumed("HHCS 1/4-20 x 1 SS PLN", rules, "Dockside") == "18-8"
  expect assumed("HHCS 1/4-20 x 1 PLN", rules, "Dockside") == "stainless steel, 18-8"
  expect assumed("HHCS 1/4-20 x 1 {each("316", "brass", "steel")} PLN", rules, "Dockside") == ""
  expect not under_rules("bolt", rules, "Dockside").part.is_recognized()
  expect assumed("HHCS 1/4-20 x 1 SS PLN", rules, "Allied") == ""
}

fn beside_18_8(other: Rule) -> Text {
  assumed("M6x1", [Rule { assumes: :material("stainless steel", "18-8") }, other], "Eisen")
}

test "the grade is settled apart from the material" {
  expect beside_18_8(Rule { assumes: :material("stainless steel", "316") }) == "stainless steel"
  expect beside_18_8(Rule { assumes: :material("steel", none) }) == ""
  expect beside_18_8(Rule { supplier: "Eisen", assumes: :material("steel", none) }) == "steel"
  expect beside_18_8(Rule { supplier: "Eisen", assumes: :material("stainless steel", none) })
    == "stainless steel, 18-8"
}

test "a spacing is what the word gives, for every diameter" {
  (word, rule) = each(("coarse", Rule { assumes: :coarse }), ("fine", Rule { assumes: :fine }))
  sizes = List.filled_by(15, at => "#{at}")
    + List.filled_by(56, at => "{F64(at + 1) / 16.0} in dia")
    + List.filled_by(90, at => "M{F64(at + 2) / 2.0}")
    + ["hex bolt", "metric hex bolt"]
  for size in sizes {
    reading = under_rules(size, [rule])
    expect reading.part.spacing() == decode("{size} {word}", trade).part.spacing()
    expect reading.pieces == decode(size, trade).pieces
  }

  expect sizes.count(size => assumed(size, [rule]) != "") > 30
}

test "a screw that cuts its own thread gets no spacing, but the rest is filled" {
  rules = [Rule { assumes: each(:coarse, :fine) }, zinc_is_steel]
  kind = each("lag", "wood", "self-tapping", "SMS", "self drilling")
  expect assumed("1/4 x 2 hex {kind} screw {each("", "F/T", "serrated")} zinc", rules) == "steel"
  expect assumed("1/4 x 2 hex F/T serrated zinc", rules).ends_with("TPI, steel")
}

test "a plated line isn't assumed plain, though it can be assumed another finish" {
  description = "HHCS 1/4-20 x 1 {each("SS plated", "PLTD SS", "SS, Coated.", "304PLTD")}"
  expect assumed(description, [stainless_is_plain]) == ""
  expect assumed(description, [Rule { assumes: :finish("zinc") }]) == "zinc"
}
