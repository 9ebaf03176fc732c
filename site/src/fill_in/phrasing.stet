// Proposes words for a part's values. How they're read depends on the dictionary and on what stands
// before them, so they're only guesses, with the plainest first.
import ../parts/part { Attribute, Part }
import ../parts/wording

pub fn phrases(part: Part, attribute: Attribute) -> List<Text> {
  value = wording.value(part, attribute) else return []
  match attribute {
    :diameter => diameters(part, value)
    :spacing => [if part.system() == :metric { "{value} pitch" } else { value }]
    :length => ["{value} long"]
    :head => ["{value} head"]
    :material => [value]
    :finish => ["{value} finish"]
    :grade => [if part.material is some(material) { "{value} {material}" } else { value }]
    :drive => ["{value} drive"]
    :feature => part.features()
  }
}

fn diameters(part: Part, value: Str) -> List<Text> {
  unit = if part.system() == :metric { "mm" } else { "in" }
  decimal = part.diameter()?.as_decimal() else return []

  // As a fraction, 1/64 in would be read as the gauge thread #1-64.
  alone: List<Text> = [
    if value.ends_with(" in") { "{value} dia" } else { value },
    "{decimal} {unit} dia",
  ]

  // Beside "fine", an M10 is only read together with its pitch.
  alone + phrases(part, :spacing).map(spacing => "{alone[0]}, {spacing}")
}

// What goes between a description and the next phrase.
pub fn separator(description: Str) -> Str {
  if description.ends_with(", ") { "" } else if description.ends_with(",") { " " } else { ", " }
}
