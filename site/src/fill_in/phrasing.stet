// Proposes words for a part's values. How they're read depends on the dictionary and on what stands
// before them, so they're only guesses, with the plainest first.
import ../decoder/dictionary { Dictionary, Fact }
import ../parts/part { Attribute, Part }
import ../parts/wording

// `line` is what the description says so far, and `offered` has the value.
pub fn phrases(line: Part, offered: Part, attribute: Attribute, book: Dictionary) -> List<Text> {
  plain = uniform(offered, attribute) + book.phrases_for(fact => states(fact, offered, attribute))

  // Even across a comma, "hex" and then "socket" would be read as one term.
  var leads: List<Text> = ["", "with "]

  // Beside a drive, a flange has to say that it's a hex flange.
  if attribute == :drive { leads += uniform(line, :head).map(head => "{head}, ") }
  leads.flat_map(lead => plain.map(phrase => lead + phrase))
}

fn states(fact: Fact, part: Part, attribute: Attribute) -> Bool {
  if fact.attribute() != attribute { return false }
  match fact {
    :series(_) => false
    :feature(name) => part.feature is some(names) and ", {names}, ".contains(", {name}, ")
    else => wording.value(part, attribute) == fact.value()
  }
}

fn uniform(part: Part, attribute: Attribute) -> List<Text> {
  value = wording.value(part, attribute) else return []
  match attribute {
    :diameter => diameters(part, value)
    :spacing => [if part.system() == :metric { "{value} pitch" } else { value }]
    :length => ["{value} long"]
    :head => ["{value} head"]
    :material => [value]
    :finish => ["{value} finish"]
    :grade => [if part.material is some(material) { "{value} {material}" } else { value }]
    :drive => ["{value} drive"]
    :feature => part.features()
  }
}

fn diameters(part: Part, value: Str) -> List<Text> {
  unit = if part.system() == :metric { "mm" } else { "in" }
  decimal = part.diameter()?.as_decimal() else return []

  // As a fraction, 1/64 in would be read as the gauge thread #1-64.
  alone: List<Text> = [
    if value.ends_with(" in") { "{value} dia" } else { value },
    "{decimal} {unit} dia",
  ]

  // Beside "fine", an M10 is only read together with its pitch.
  alone + uniform(part, :spacing).map(spacing => "{alone[0]}, {spacing}")
}

// What goes between a description and the next phrase.
pub fn separator(description: Str) -> Str {
  if description.ends_with(", ") { "" } else if description.ends_with(",") { " " } else { ", " }
}
